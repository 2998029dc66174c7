// Designs to start from. The objects and the places are made up.
import ./rules/design { Design, Door, Object, Packing, Route, Zone }

pub const all = [blank, clock, painting, relief, beetle]

pub const clock = Design {
  object: Object {
    name: "Bracket clock, about 1780",
    width: 420,
    depth: 280,
    height: 640,
    weight: 14,
    fragility: 60,
    keeps_upright: true,
    sketch: :clock,
    zones: [
      Zone { id: 1, face: :front, name: "Dial glass", x: 80, y: 260, width: 260, height: 260 },
      Zone { id: 2, face: :front, name: "Pendulum", x: 145, y: 110, width: 130, height: 115 },
      Zone { id: 3, face: :top, name: "Gilt handle", x: 130, y: 90, width: 160, height: 100 },
      Zone { id: 4, face: :right, name: "Loose veneer", x: 0, y: 470, width: 150, height: 170 },
    ],
  },
  packing: Packing { foam: :polyethylene },
  route: Route { doors: by_road, trolley: 150 },
}

// It's too tall for the store room's door, and mustn't be tipped.
const painting = Design {
  object: Object {
    name: "Landscape in a gilt frame",
    width: 1400,
    depth: 120,
    height: 1700,
    weight: 38,
    keeps_upright: true,
    sketch: :painting,
    zones: [
      Zone { id: 1, face: :front, name: "Paint", x: 125, y: 120, width: 1150, height: 1460 },
      Zone { id: 2, face: :back, name: "Canvas", x: 125, y: 120, width: 1150, height: 1460 },
    ],
  },
  packing: Packing { foam: :polyethylene },
  route: Route { doors: by_road, trolley: 150 },
}

// It has to be tipped to go into the aircraft.
const relief = Design {
  object: Object {
    name: "Limestone relief",
    width: 800,
    depth: 160,
    height: 1400,
    weight: 240,
    keeps_upright: false,
    sketch: :relief,
    zones: [
      Zone { id: 1, face: :front, name: "Carving", x: 150, y: 150, width: 500, height: 1100 },
      Zone { id: 2, face: :right, name: "Old repair", x: 0, y: 1150, width: 160, height: 250 },
    ],
  },
  packing: Packing {
    foam: :dense_polyethylene,
    inner_box: :without,
    insulation: :without,
    plywood: :mm18,
  },
  route: Route { doors: by_air, trolley: 100 },
}

// Its frame is too narrow for pads this thick.
const beetle = Design {
  object: Object {
    name: "Beetle in a glazed case",
    width: 240,
    depth: 110,
    height: 200,
    weight: 0.7,
    keeps_upright: true,
    sketch: :beetle,
    zones: [Zone { id: 1, face: :front, name: "Glass", x: 40, y: 40, width: 160, height: 120 }],
  },
  packing: Packing { foam: :polyether, inner_box: :corrugated, plywood: :mm9, skids: :without },
  route: Route { doors: by_air },
}

const blank = Design {
  object: Object {
    name: "",
    width: 400,
    depth: 400,
    height: 400,
    weight: 5,
    keeps_upright: true,
    zones: [],
  },
  packing: Packing {},
  route: Route { doors: [] },
}

const by_air: List<Door> = [
  Door { id: 1, name: "Loading bay", width: 2400, height: 2600 },
  Door { id: 2, name: "Aircraft hold", width: 2600, height: 1600 },
  Door { id: 3, name: "Gallery", width: 1200, height: 2400 },
]

const by_road: List<Door> = [
  Door { id: 1, name: "Store room", width: 820, height: 2040 },
  Door { id: 2, name: "Goods lift", width: 1400, height: 2400, depth: 2400 },
  Door { id: 3, name: "Lorry", width: 2300, height: 2450, depth: 6000 },
  Door { id: 4, name: "Gallery", width: 1100, height: 2600 },
]
