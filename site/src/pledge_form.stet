// Adding points to a reward.
import calls
import widgets/dialog
import ../../share/terms { in_points }
import ../../src/pledges
import ../../src/reward { Amount }
import ../../src/thread { Thread }

pub view PledgeForm(question: Thread) {
  live my_pledge = question.reward.my_pledge
  live decision = calls.deciding_on(question.wording)

  // Returns false if they think better of it.
  fn pledge(points: Amount) -> Bool {
    is_sure = await dialog.confirm(
      "Pledge {in_points(points)}?",
      detail: "You can't take a pledge back. It's returned only if the question closes with nothing awarded.",
      accept: "Pledge {in_points(points)}",
    )
    if is_sure {
      await Server.pledges.add(question.id, @decision.seen, points)
    }

    is_sure
  }

  <form on.submit={if await pledge(form) { form.reset() }}>
    <div>
      <label>
        if @my_pledge > 0 { "Add to your pledge" } else { "Need this answered? Add your points" }
        <input name="points" inputmode="numeric" value="10" autocomplete="off" required/>
      </label>
    </div>
    <button class="gold">"Pledge"</button>
  </form>
}
