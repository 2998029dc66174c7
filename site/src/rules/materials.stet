// What a crate can be made of, apart from its foam. Densities are in kilograms per cubic metre.

pub table Material | label: Str         | density: Int {
  corrugated       | "Corrugated board" | 150
  foam_board       | "Foam board"       | 100
  polystyrene      | "Polystyrene"      | 30
  plywood          | "Plywood"          | 600
  pine             | "Pine"             | 500
}

pub table InnerBox | label: Str   | mm: Int | material: Material? {
  without          | "No box"     | 0       | none
  corrugated       | "Corrugated" | 6       | :corrugated
  foam_board       | "Foam board" | 10      | :foam_board
  plywood          | "Plywood"    | 9       | :plywood
}

pub table Insulation | label: Str      | mm: Int {
  without            | "No insulation" | 0
  mm25               | "Light"         | 25
  mm50               | "Heavy"         | 50
}

pub table Plywood | label: Str | mm: Int {
  mm9             | "One way"  | 9
  mm12            | "Standard" | 12
  mm18            | "Touring"  | 18
}

pub table Skids | label: Str  | mm: Int {
  without       | "No skids"  | 0
  hand          | "Hand lift" | 45
  forklift      | "Forklift"  | 95
}

pub const batten_thickness = 20
pub const batten_width = 70
pub const skid_width = 90
