// The circuits that the page comes with.
import ./blueprint { Anchor, Blueprint }
import ./track { Track }

pub table Circuit | title: Str         | width: Int | start: Int {
  kestrel         | "Kestrel Crossing" | 14         | 160
  paperclip       | "Paperclip Quay"   | 13         | 450
  meadow          | "Long Meadow"      | 15         | 360
}

// Its points have no banking, since a built-in circuit's goes by the corner's number.
pub fn Circuit.blueprint(self) -> Blueprint {
  points = match self {
    :kestrel => figure_eight
    :paperclip => side_by_side
    :meadow => fast_and_open
  }

  Blueprint { name: @title, width: @width, start: @start, points }
}

pub fn Circuit.track(self) -> Track { @blueprint().track() }

fn at(x: Int, y: Int, radius: Int) -> Anchor { Anchor { x, y, radius, banking: 0 } }

// It crosses itself on a bridge, and comes back from its hairpin close to the way in.
const figure_eight: List<Anchor> = [
  at(1040, 400, 30),
  at(990, 215, 260),
  at(1010, 20, 62),
  at(835, 50, 30),
  at(800, 88, 30),
  at(640, 88, 110),
  at(370, 390, 55),
  at(20, 390, 22),
  at(20, 342, 22),
  at(270, 374, 34),
  at(110, 90, 42),
  at(330, 50, 75),
  at(560, 400, 48),
]

// Its straights run side by side, with little more than a wall between them.
const side_by_side: List<Anchor> = [
  at(20, 340, 36),
  at(20, 170, 60),
  at(150, 20, 45),
  at(400, 50, 28),
  at(430, 10, 28),
  at(820, 10, 40),
  at(820, 100, 40),
  at(540, 130, 300),
  at(190, 270, 22),
  at(196, 322, 22),
  at(560, 322, 70),
  at(690, 190, 40),
  at(860, 250, 34),
  at(830, 340, 44),
]

const fast_and_open: List<Anchor> = [
  at(800, 440, 330),
  at(1080, 330, 50),
  at(1000, 40, 90),
  at(740, 90, 60),
  at(680, 290, 48),
  at(520, 270, 48),
  at(470, 70, 80),
  at(230, 20, 280),
  at(10, 90, 36),
  at(130, 270, 70),
  at(60, 440, 38),
]
