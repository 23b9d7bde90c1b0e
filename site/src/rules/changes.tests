// How the tests make a pyramid of any shape, without a walk.
import ./acrobats { Acrobat }
import ./places { Side }
import ./pyramid { Pyramid }

pub type Change = crouch | stack_higher | lean(Side) | lose(Acrobat)

// The pyramid that these changes make of the rehearsal's.
pub fn after(changes: [Change]) -> Pyramid {
  var pyramid = Pyramid.rehearsal()
  for change in changes {
    match change {
      :crouch => pyramid.crouch()
      :stack_higher => pyramid.stack_higher()
      :lean(side) => _ = pyramid.lean(side)
      :lose(acrobat) => pyramid.lose([acrobat])
    }
  }

  pyramid
}

// What takes the rehearsal's four rows to this many, and then leans them.
pub fn changes_to(rows: Int, leans: [Side]) -> List<Change> {
  restacking = if rows < 4 { Change.crouch } else { :stack_higher }
  List.filled((rows - 4).abs(), restacking) + leans.map(side => Change.lean(side))
}
