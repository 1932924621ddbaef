.close-all { justify-content: end; margin-bottom: 0.75rem }
