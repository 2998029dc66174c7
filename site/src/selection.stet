// Which part of the design is being looked at.
import ./rules/block { Face }

pub var face = Face.front

pub fn show_face(chosen: Face) { @face = chosen }
