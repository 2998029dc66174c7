// The button that chooses each face's foam and thickness, and what it came to.
import ../rules/choosing
import ../rules/design { Design }
import ../words
import ../workshop

pub view Chooser() {
  // What's said of a press holds only for the design that it left.
  var left_as: Design? = none

  live is_answering = @left_as == workshop.plan

  fn choose() {
    workshop.change(it => it.packing = choosing.choose(it))
    @left_as = workshop.plan
  }

  <div class="explained chooser">
    <button class="primary" on.click={choose()}>"Choose for me"</button>
    <p role="status" class.muted={not @is_answering}>
      match workshop.plan.object.fragility {
        none if @is_answering => <strong class="warning">
          "Nothing was changed. Choose for me needs a fragility, from the Object step."
        </strong>
        none => "Choose for me needs a fragility, from the Object step."
        some(limit) if @is_answering => "{words.outcome(workshop.built, limit)}"
        some(limit) => "Finds each face a foam and a thickness that keep it within {limit} G."
      }
    </p>
  </div>
}
