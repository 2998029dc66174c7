// Which part of the design is being looked at.
import ./rules/block { Face }

pub table Step | label: Str {
  object       | "Object"
  foam         | "Foam"
  crate        | "Crate"
  route        | "Route"
  cutting      | "Cutting list"
}

pub var step = Step.object
pub var face = Face.front

pub fn show_step(chosen: Step) { @step = chosen }

pub fn show_face(chosen: Face) { @face = chosen }
