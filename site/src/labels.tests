// Whether the labels on the map and the traces can be read. These need Chromium's layout.
import test_tabs { BoundingBox, BrowserTab, css, open_tab }
import ./helpers/boxes { is_inside, middle_of }
import ./helpers/reading { numbers_of }
import ./helpers/steps { open_own }
import ./rules/blueprint { Anchor, Blueprint }
import ./rules/circuits { Circuit }
import ./rules/point { Point }
import ./rules/samples { circuit_of, tall }
import ./rules/track { Track }

with test_tabs

const windows = [(1280, 720), (1920, 1080), (1024, 600), (768, 1024), (390, 800), (360, 640)]

// With less motion, a zoom is over at once.
fn open_circuit(circuit: Circuit, width: Int, height: Int) -> BrowserTab {
  tab = open_tab("/")
  tab.set_reduced_motion(true)
  tab.resize(width, height)
  tab.type("Circuit", circuit.title)
  tab
}

// The road's center line on the screen, and its width there.
fn road_on_screen(tab: BrowserTab, track: Track) -> (List<Point>, F64) {
  [left, top, width, _] = numbers_of(tab, ".frame svg", "viewBox") else panic("no viewBox")
  frame = tab.bounding_box(css(".frame svg"))
  pixels_a_meter = frame.width / width
  road = track.stations.map(station => {
    Point { x: frame.x, y: frame.y }
      + (station.position - Point { x: left, y: top }) * pixels_a_meter
  })

  (road, track.half_width * 2.0 * pixels_a_meter)
}

// The corners whose numbers cover some part of the road.
fn numbers_on_road(tab: BrowserTab, circuit: Circuit) -> List<Int> {
  (road, road_width) = road_on_screen(tab, circuit.track())
  var numbers = List<Int>()
  for i, pin in tab.bounding_boxes(css(".pin")) {
    touching = (pin.width + road_width) / 2.0
    if road.any(point => point.distance_to(middle_of(pin)) < touching) { numbers.push(i + 1) }
  }

  numbers
}

test "Paperclip Quay's turn 8 doesn't hide the main straight" {
  expect numbers_on_road(open_circuit(:paperclip, 1280, 720), :paperclip) == []
}

test "every corner's number is clear of the road and of the other numbers" {
  set_time_limit(120s)
  circuit = each(Circuit.all)
  tab = open_circuit(circuit, 1280, 720)
  for (width, height) in windows {
    tab.resize(width, height)
    expect (width, numbers_on_road(tab, circuit)) == (width, [])
    pins = tab.bounding_boxes(css(".pin"))
    for i, pin in pins {
      expect pins[..i].all(other => middle_of(other).distance_to(middle_of(pin)) > pin.width)
    }

    for _ in pins {
      tab.press("n")
      expect (width, numbers_on_road(tab, circuit)) == (width, [])
    }

    tab.press("w")
  }
}

test "the numbers are clear of the road when the map's pane is at its smallest" {
  circuit = each(Circuit.all)
  tab = open_circuit(circuit, 1280, 720)
  tab.press_in(css("[role=separator]"), "home")
  expect tab.bounding_box(css(".map")).height < 165.0 and numbers_on_road(tab, circuit) == []
}

// Whether "Start" and its arrow are on the map and off the road, which is drawn at least 3 px wide.
fn start_is_clear(tab: BrowserTab, track: Track) -> Bool {
  (road, road_width) = road_on_screen(tab, track)
  (label, width) = (tab.bounding_box(css(".map .start")), max(road_width, 3.0))
  is_inside(label, tab.bounding_box(css(".map"))) and not road.any(point => {
    label.overlaps(BoundingBox {
      x: point.x - width / 2.0,
      y: point.y - width / 2.0,
      width,
      height: width,
    })
  })
}

// Tall, with its points moved.
fn tall_with(move: fn(Int, Int) -> (Int, Int)) -> Blueprint {
  points = tall(2800).points.map(point => {
    (x, y) = move(point.x, point.y)
    Anchor { ..point, x, y }
  })

  Blueprint { ..tall(2800), points }
}

test "“Start” is clear of the road, whichever way its straight runs and the lap turns" {
  set_time_limit(120s)
  circuit = each(
    tall(2800),
    tall_with((x, y) => (-x, y)),
    tall_with((x, y) => (x, -y)),
    tall_with((x, y) => (y, x)),
    // This one is wide, and starts at the map's left edge.
    circuit_of(14, 150, [(0, 300, 40), (1500, 300, 40), (1500, 0, 40), (0, 0, 40)]),
  )

  tab = open_own(circuit)
  for (width, height) in windows {
    tab.resize(width, height)
    expect (width, start_is_clear(tab, circuit.track())) == (width, true)
  }
}

test "“Start” is clear of the built-in circuits' roads" {
  set_time_limit(120s)
  circuit = each(Circuit.all)
  tab = open_circuit(circuit, 1280, 720)
  for (width, height) in windows {
    tab.resize(width, height)
    expect (width, start_is_clear(tab, circuit.track())) == (width, true)
  }
}

// The labels beside the traces that are closer to the next one than their type is tall.
fn touching_ticks(tab: BrowserTab) -> List<Text> {
  (texts, boxes) = (tab.texts(css(".tick")), tab.bounding_boxes(css(".tick")))
  var pairs = List<Text>()
  for i, box in boxes {
    for j in 0..i {
      if (middle_of(box).y - middle_of(boxes[j]).y).abs() < 11.5 {
        pairs.push("{texts[j]} and {texts[i]}")
      }
    }
  }

  pairs
}

test "the speed axis's 120 is clear of the throttle axis's 100" {
  tab = open_circuit(:meadow, 1280, 720)
  tab.click("Corners")
  tab.click("T3")
  expect tab.texts(css(".speed .tick")) == ["120", "140", "160", "180"]
  expect touching_ticks(tab) == []
}

// Each zoom has scales of its own, so a label can come at any height on its chart.
test "no two labels beside the traces touch, at any corner" {
  set_time_limit(120s)
  tab = open_circuit(each(Circuit.all), 1280, 720)
  tab.click(each("Time", "Corners"))
  for _ in 0..=tab.count(css(".pin")) {
    for (width, height) in windows {
      tab.resize(width, height)
      expect (width, touching_ticks(tab)) == (width, [])
    }

    tab.press("n")
  }
}

test "no two labels touch when the traces' pane is at its smallest" {
  set_time_limit(120s)
  (width, height) = each((1280, 720), (390, 800))
  tab = open_circuit(each(Circuit.all), width, height)
  tab.press_in(css("[role=separator]"), "end")
  for _ in 0..=tab.count(css(".pin")) {
    expect touching_ticks(tab) == []
    tab.press("n")
  }
}

test "a line's name is level with the numbers in its row" {
  tab = open_circuit(:kestrel, 1280, 800)
  tab.click("Corners")
  tab.click("T5")
  totals = tab.bounding_boxes(css(".lines td strong"))
  expect totals.size == 5
  for row, name in tab.bounding_boxes(css(".lines .line-chip")) {
    expect middle_of(name).y.is_near(middle_of(totals[row]).y, 0.6)
  }
}
