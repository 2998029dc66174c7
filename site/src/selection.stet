// Which part of the design is being looked at.
import ./findings { Subject }
import ./rules/block { Face }

pub table Step | label: Str {
  object       | "Object"
  foam         | "Foam"
  crate        | "Crate"
  route        | "Route"
  cutting      | "Cutting list"
}

pub var step = Step.object
pub var face = Face.front

pub fn show_step(chosen: Step) { @step = chosen }

pub fn show_face(chosen: Face) { @face = chosen }

// Goes to where a finding can be put right.
pub fn show(subject: Subject) {
  match subject {
    :pads(at) => (@step, @face) = (:foam, at)
    :zones(at) => (@step, @face) = (:object, at)
    :route => @step = :route
  }

  Window.scroll_to("bench")
}
