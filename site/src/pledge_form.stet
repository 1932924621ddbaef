// Adding points to a reward.
import calls
import widgets/dialog
import widgets/toasts
import ../../share/terms { in_points }
import ../../src/pledges
import ../../src/reward { Amount }
import ../../src/thread { Thread }

pub view PledgeForm(question: Thread) {
  live my_pledge = question.reward.my_pledge
  live decision = calls.deciding_on(question.wording)

  // Returns false if they think better of it.
  fn pledge(points: Amount) -> Bool {
    is_sure = await dialog.confirm(
      "Pledge {in_points(points)}?",
      detail: "You can't take a pledge back. It's returned only if the question closes with nothing awarded.",
      accept: "Pledge {in_points(points)}",
    )
    if not is_sure { return false }

    await Server.pledges.add(question.id, @decision.seen, points)
    toasts.show("You pledged {in_points(points)}.", kind: :success)
    true
  }

  <form on.submit={if await pledge(form) { form.reset() }}>
    <label for="points">
      if @my_pledge > 0 { "Add to your pledge" } else { "Need this answered? Add your points" }
    </label>
    <div>
      <input id="points" name="points" inputmode="numeric" value="10" autocomplete="off" required/>
    </div>
    <button class="gold">"Pledge"</button>
  </form>
}
