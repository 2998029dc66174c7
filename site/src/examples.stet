// Designs to start from. The objects and the places are made up.
import ./rules/design { Design, Door, Object, Packing, Route, Zone }

pub const clock = Design {
  object: Object {
    name: "Bracket clock, about 1780",
    width: 420,
    depth: 280,
    height: 640,
    weight: 14,
    keeps_upright: true,
    sketch: :clock,
    zones: [
      Zone { id: 1, face: :front, name: "Dial glass", x: 80, y: 260, width: 260, height: 260 },
      Zone { id: 2, face: :front, name: "Pendulum", x: 145, y: 110, width: 130, height: 115 },
      Zone { id: 3, face: :top, name: "Gilt handle", x: 130, y: 90, width: 160, height: 100 },
      Zone { id: 4, face: :right, name: "Loose veneer", x: 0, y: 470, width: 150, height: 170 },
    ],
  },
  packing: Packing { foam: :polyethylene },
  route: Route { doors: by_road, trolley: 150 },
}

const by_road: List<Door> = [
  Door { id: 1, name: "Store room", width: 820, height: 2040 },
  Door { id: 2, name: "Goods lift", width: 1400, height: 2400 },
  Door { id: 3, name: "Lorry", width: 2300, height: 2450 },
  Door { id: 4, name: "Gallery", width: 1100, height: 2600 },
]
