// Who may be at the door. Each one means another way through the house.
import ./house { Room }
import ./verdict { Demand }

pub table Visitor | title: Str       | errand: Str                | patience_seconds: Int {
  postie          | "The postie"     | "has a parcel to sign for" | 60
  neighbor        | "Mrs. Pruitt"    | "is here about the noise"  | 75
  impresario      | "The impresario" | "is looking for a new act" | 90
}

pub fn Visitor.route(self) -> List<Room> {
  match self {
    :postie => [:studio, :attic, :linen_room, :landing, :stairs, :hall]
    :neighbor => [
      :studio, :linen_room, :attic, :stairs, :library, :conservatory, :dining_room, :hall,
    ]
    :impresario => [
      :studio, :landing, :attic, :stairs, :gallery, :library, :music_room, :dining_room,
      :linen_room, :hall,
    ]
  }
}

pub fn Visitor.demands(self) -> List<Demand> { [:crowd, :everyone, :punctual(@patience_seconds)] }

pub fn Visitor.next(self) -> Visitor? { Visitor.all.get(Int(self) + 1) }
