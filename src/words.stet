// The word list: every noun that can be stamped, and every color that it can have.

pub table Gender | abbreviation: Str {
  masculine      | "m."
  feminine       | "f."
}

// How a thing takes up room. Furniture stands on the floor, and anything else can go on a top or
// under furniture that has legs.
pub table Shape | width: Width | is_furniture: Bool | has_top: Bool | has_legs: Bool {
  wide_on_legs  | 2            | true               | true          | true
  on_legs       | 1            | true               | true          | true
  wide_solid    | 2            | true               | true          | false
  solid         | 1            | true               | true          | false
  stackable     | 1            | false              | true          | false
  small         | 1            | false              | false         | false
}

pub type Width = Int where 1 <= it <= 2

// How tall a thing is drawn, in pixels. Furniture counts up to the surface that things rest on,
// without its back, arms or headboard.
pub type Height = Int where 1 <= it <= 9

pub table Noun | singular: Str | plural: Str | gender: Gender | english: Str | shape: Shape
    | height: Height {
  mesa     | "mesa"     | "mesas"     | :feminine  | "table"    | :wide_on_legs | 9
  silla    | "silla"    | "sillas"    | :feminine  | "chair"    | :on_legs      | 9
  cama     | "cama"     | "camas"     | :feminine  | "bed"      | :wide_on_legs | 9
  taburete | "taburete" | "taburetes" | :masculine | "stool"    | :on_legs      | 9
  sofa     | "sofá"     | "sofás"     | :masculine | "sofa"     | :wide_solid   | 6
  sillon   | "sillón"   | "sillones"  | :masculine | "armchair" | :solid        | 6
  comoda   | "cómoda"   | "cómodas"   | :feminine  | "dresser"  | :solid        | 9
  gato     | "gato"     | "gatos"     | :masculine | "cat"      | :small        | 7
  perro    | "perro"    | "perros"    | :masculine | "dog"      | :small        | 7
  raton    | "ratón"    | "ratones"   | :masculine | "mouse"    | :small        | 4
  conejo   | "conejo"   | "conejos"   | :masculine | "rabbit"   | :small        | 7
  tortuga  | "tortuga"  | "tortugas"  | :feminine  | "turtle"   | :small        | 5
  pez      | "pez"      | "peces"     | :masculine | "fish"     | :small        | 6
  pato     | "pato"     | "patos"     | :masculine | "duck"     | :small        | 7
  aguila   | "águila"   | "águilas"   | :feminine  | "eagle"    | :small        | 7
  lampara  | "lámpara"  | "lámparas"  | :feminine  | "lamp"     | :small        | 7
  flor     | "flor"     | "flores"    | :feminine  | "flower"   | :small        | 7
  reloj    | "reloj"    | "relojes"   | :masculine | "clock"    | :small        | 7
  pelota   | "pelota"   | "pelotas"   | :feminine  | "ball"     | :small        | 6
  caja     | "caja"     | "cajas"     | :feminine  | "box"      | :stackable    | 6
  libro    | "libro"    | "libros"    | :masculine | "book"     | :stackable    | 4
}

// Such a feminine noun takes "el" and "un" in the singular, but its adjectives stay feminine.
pub fn Noun.starts_with_stressed_a(self) -> Bool { self is :aguila }

pub table Color | masculine: Str | feminine: Str | masculine_plural: Str | feminine_plural: Str {
  marron        | "marrón"       | "marrón"      | "marrones"            | "marrones"
  negro         | "negro"        | "negra"       | "negros"              | "negras"
  blanco        | "blanco"       | "blanca"      | "blancos"             | "blancas"
  gris          | "gris"         | "gris"        | "grises"              | "grises"
  rojo          | "rojo"         | "roja"        | "rojos"               | "rojas"
  amarillo      | "amarillo"     | "amarilla"    | "amarillos"           | "amarillas"
  verde         | "verde"        | "verde"       | "verdes"              | "verdes"
  azul          | "azul"         | "azul"        | "azules"              | "azules"
}
