// What hangs on each room's far wall, around its doorway.
import ../rules/acrobats { Acrobat }
import ../rules/house { Room }
import ./figure { Head }

pub view Decor(room: Room) {
  match room {
    :studio => {
      <Bunting/>
      <Portrait x={-210} y={-270} sitter={:bruno}/>
    }
    :attic => <Rafters/>
    :linen_room => for y in [-150, -250, -350] { <LinenShelf y={y}/> }
    :landing => {
      <WallClock/>
      <Portrait x={-238} y={-260} sitter={:olga}/>
      <Portrait x={248} y={-260} sitter={:tiny}/>
    }
    :stairs => {
      <Portrait x={0} y={-500} sitter={:yuki}/>
      <Portrait x={120} y={-390} sitter={:kofi}/>
      <Portrait x={240} y={-280} sitter={:lola}/>
    }
    :library => for y in [-245, -325, -405] { <Bookshelf y={y}/> }
    :conservatory => for x in -300..=300 by 60 { <Vine x={x}/> }
    :dining_room => <Plates/>
    :gallery => {
      <Portrait x={-236} y={-380} sitter={:magda}/>
      <Portrait x={-236} y={-220} sitter={:sven}/>
      <Portrait x={236} y={-380} sitter={:remy}/>
      <Portrait x={236} y={-220} sitter={:pip}/>
    }
    :music_room => <Tune/>
    :hall => {}
  }
}

// Picks one of four colors, in an order that looks like chance.
fn tint(seed: Int) -> Int { (seed * seed / 7 + seed).floor_mod(4) }

view Portrait(x: Int, y: Int, sitter: Acrobat) {
  <g class="costume-{sitter.name}" transform="translate({x} {y})">
    <rect class="gilt" x="-47" y="-60" width="94" height="120" rx="4"/>
    <rect class="backdrop" x="-37" y="-50" width="74" height="100"/>
    <path class="sitter" d="M -30 50 q 0 -36 30 -36 q 30 0 30 36 z"/>
    <g transform="translate(0 140) scale(1.8)"><Head acrobat={sitter} mood={:proud}/></g>
  </g>
}

view Bunting() {
  for i in 0..14 {
    x = i * 46 - 299
    <path
      class="tint-{i % 4}"
      d="M -22 0 h 44 l -22 44 z"
      transform="translate({x} {-450 - x * x / 2400}) rotate({-x / 22})"
    />
  }
}

view Rafters() {
  <path
    class="timber"
    d="M -320 -330 L -110 -500 h 50 L -320 -290 z M 320 -330 L 110 -500 h -50 L 320 -290 z"
  />
  <path class="timber" d="M -330 -312 h 660 v 44 h -660 z"/>
  <circle class="ivory" cy="-400" r="56"/>
  <path class="sky" d="M -44 -400 a 44 44 0 1 1 88 0 a 44 44 0 1 1 -88 0 h 88 M 0 -444 v 88"/>
}

view LinenShelf(y: Int) {
  <rect class="timber" x="85" y={y} width="210" height="12"/>
  for i in 0..9 {
    <rect
      class="tint-{tint(i + y)}"
      x={94 + i % 3 * 66}
      y={y - 18 - i / 3 * 18}
      width="60"
      height="18"
      rx="8"
    />
  }
}

view WallClock() {
  <circle class="timber" cx="10" cy="-428" r="46"/>
  <circle class="ivory" cx="10" cy="-428" r="36"/>
  <path class="hands" d="M 10 -456 v 28 l 18 10"/>
}

view Bookshelf(y: Int) {
  <rect class="backdrop" x="-304" y={y - 70} width="608" height="70"/>
  for i in 0..30 {
    height = 44 + (i * 7 - y) % 19
    <rect class="tint-{tint(i - y)}" x={i * 20 - 300} y={y - height} width="20" height={height}/>
  }
  <rect class="timber" x="-310" y={y} width="620" height="10"/>
}

view Vine(x: Int) {
  for i in 0..3 + (x - 20).abs() / 45 {
    <path
      class="leaf"
      d="M 0 0 q -22 22 0 46 q 22 -24 0 -46"
      transform="translate({x} {i * 28 - 500}) rotate({if i % 2 == 0 { 35 } else { -35 }})"
    />
  }
}

view Plates() {
  for x in -250..=250 by 100 {
    <circle class="ivory" cx={x} cy="-396" r="36"/>
    <circle class="glaze" cx={x} cy="-396" r="24"/>
  }
  <rect class="timber" x="-305" y="-362" width="610" height="12"/>
}

view Tune() {
  for line in 0..5 { <path class="stave" d="M -290 {line * 16 - 456} h 580"/> }
  for i, pitch in [5, 5, 4, 3, 4, 3, 2, 1, 0] key i {
    <path
      class="note"
      d="M 0 0 a 11 8 -20 1 1 0 -1 v -42 q 6 12 14 18 q -8 -2 -12 -8 v 32 z"
      transform="translate({i * 62 - 240} {-390 - pitch * 8})"
    />
  }
}
