import json { Json }

// Densities are in grams per milliliter. Rock salt can't get past 1.2, but the calcium and
// potassium brines that are used as coolants can.
pub table Tub | label: Str | density: F64 {
  mild        | "Mild"     | 1.10
  salty       | "Salty"    | 1.20
  bitter      | "Bitter"   | 1.35
  fierce      | "Fierce"   | 1.55
}

pub Tub is Json
