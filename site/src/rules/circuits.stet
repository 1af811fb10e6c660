// The circuits that the page comes with.
import ./layout { Vertex, lay_out }
import ./track { Track }

pub table Circuit | title: Str         | width: F64 {
  kestrel         | "Kestrel Crossing" | 14.0
  paperclip       | "Paperclip Quay"   | 13.0
  meadow          | "Long Meadow"      | 15.0
}

pub fn Circuit.track(self) -> Track {
  match self {
    :kestrel => lay_out(figure_eight, @width)
    :paperclip => lay_out(side_by_side, @width)
    :meadow => lay_out(fast_and_open, @width)
  }
}

fn at(x: F64, y: F64, radius: F64) -> Vertex { Vertex { x, y, radius } }

// It crosses itself on a bridge, and comes back from its hairpin close to the way in.
const figure_eight: List<Vertex> = [
  at(720.0, 400.0, 0.0),
  at(1040.0, 400.0, 30.0),
  at(990.0, 215.0, 260.0),
  at(1010.0, 20.0, 62.0),
  at(835.0, 50.0, 30.0),
  at(800.0, 88.0, 30.0),
  at(640.0, 88.0, 110.0),
  at(370.0, 390.0, 55.0),
  at(20.0, 390.0, 22.0),
  at(20.0, 342.0, 22.0),
  at(270.0, 374.0, 34.0),
  at(110.0, 90.0, 42.0),
  at(330.0, 50.0, 75.0),
  at(560.0, 400.0, 48.0),
]

// Its straights run side by side, with little more than a wall between them.
const side_by_side: List<Vertex> = [
  at(380.0, 340.0, 0.0),
  at(20.0, 340.0, 36.0),
  at(20.0, 170.0, 60.0),
  at(150.0, 20.0, 45.0),
  at(400.0, 50.0, 28.0),
  at(430.0, 10.0, 28.0),
  at(820.0, 10.0, 40.0),
  at(820.0, 100.0, 40.0),
  at(540.0, 130.0, 300.0),
  at(190.0, 270.0, 22.0),
  at(196.0, 322.0, 22.0),
  at(560.0, 322.0, 70.0),
  at(690.0, 190.0, 40.0),
  at(860.0, 250.0, 34.0),
  at(830.0, 340.0, 44.0),
]

const fast_and_open: List<Vertex> = [
  at(420.0, 440.0, 0.0),
  at(800.0, 440.0, 330.0),
  at(1080.0, 330.0, 50.0),
  at(1000.0, 40.0, 90.0),
  at(740.0, 90.0, 60.0),
  at(680.0, 290.0, 48.0),
  at(520.0, 270.0, 48.0),
  at(470.0, 70.0, 80.0),
  at(230.0, 20.0, 280.0),
  at(10.0, 90.0, 36.0),
  at(130.0, 270.0, 70.0),
  at(60.0, 440.0, 38.0),
]
