// The word list: every noun that can be stamped, and every color that it can have.

pub table Gender | abbreviation: Str {
  masculine      | "m."
  feminine       | "f."
}

// How a thing takes up room. Furniture stands on the floor, and anything else can go on a top or
// under furniture that has legs.
pub table Shape | width: Width | is_furniture: Bool | has_top: Bool | has_legs: Bool {
  wide_on_legs  | 2            | true               | true          | true
  on_legs       | 1            | true               | true          | true
  wide_solid    | 2            | true               | true          | false
  solid         | 1            | true               | true          | false
  stackable     | 1            | false              | true          | false
  small         | 1            | false              | false         | false
}

pub type Width = Int where 1 <= it <= 2

pub table Noun | singular: Str | plural: Str | gender: Gender | english: Str | shape: Shape {
  mesa         | "mesa"        | "mesas"     | :feminine      | "table"      | :wide_on_legs
  silla        | "silla"       | "sillas"    | :feminine      | "chair"      | :on_legs
  cama         | "cama"        | "camas"     | :feminine      | "bed"        | :wide_on_legs
  taburete     | "taburete"    | "taburetes" | :masculine     | "stool"      | :on_legs
  sofa         | "sofá"        | "sofás"     | :masculine     | "sofa"       | :wide_solid
  sillon       | "sillón"      | "sillones"  | :masculine     | "armchair"   | :solid
  comoda       | "cómoda"      | "cómodas"   | :feminine      | "dresser"    | :solid
  gato         | "gato"        | "gatos"     | :masculine     | "cat"        | :small
  perro        | "perro"       | "perros"    | :masculine     | "dog"        | :small
  raton        | "ratón"       | "ratones"   | :masculine     | "mouse"      | :small
  conejo       | "conejo"      | "conejos"   | :masculine     | "rabbit"     | :small
  tortuga      | "tortuga"     | "tortugas"  | :feminine      | "turtle"     | :small
  pez          | "pez"         | "peces"     | :masculine     | "fish"       | :small
  pato         | "pato"        | "patos"     | :masculine     | "duck"       | :small
  aguila       | "águila"      | "águilas"   | :feminine      | "eagle"      | :small
  lampara      | "lámpara"     | "lámparas"  | :feminine      | "lamp"       | :small
  flor         | "flor"        | "flores"    | :feminine      | "flower"     | :small
  reloj        | "reloj"       | "relojes"   | :masculine     | "clock"      | :small
  pelota       | "pelota"      | "pelotas"   | :feminine      | "ball"       | :small
  caja         | "caja"        | "cajas"     | :feminine      | "box"        | :stackable
  libro        | "libro"       | "libros"    | :masculine     | "book"       | :stackable
}

// Such a feminine noun takes "el" and "un" in the singular, but its adjectives stay feminine.
pub fn Noun.starts_with_stressed_a(self) -> Bool { self is :aguila }

pub table Color | masculine: Str | feminine: Str | masculine_plural: Str | feminine_plural: Str {
  marron        | "marrón"       | "marrón"      | "marrones"            | "marrones"
  negro         | "negro"        | "negra"       | "negros"              | "negras"
  blanco        | "blanco"       | "blanca"      | "blancos"             | "blancas"
  gris          | "gris"         | "gris"        | "grises"              | "grises"
  rojo          | "rojo"         | "roja"        | "rojos"               | "rojas"
  amarillo      | "amarillo"     | "amarilla"    | "amarillos"           | "amarillas"
  verde         | "verde"        | "verde"       | "verdes"              | "verdes"
  azul          | "azul"         | "azul"        | "azules"              | "azules"
}
