// The word list: every noun that can be stamped, and every color that it can have.

pub table Gender | abbreviation: Str {
  masculine      | "m."
  feminine       | "f."
}

pub table Noun | singular: Str | plural: Str | gender: Gender | english: Str {
  mesa         | "mesa"        | "mesas"     | :feminine      | "table"
  silla        | "silla"       | "sillas"    | :feminine      | "chair"
  cama         | "cama"        | "camas"     | :feminine      | "bed"
  taburete     | "taburete"    | "taburetes" | :masculine     | "stool"
  sofa         | "sofá"        | "sofás"     | :masculine     | "sofa"
  sillon       | "sillón"      | "sillones"  | :masculine     | "armchair"
  comoda       | "cómoda"      | "cómodas"   | :feminine      | "dresser"
  gato         | "gato"        | "gatos"     | :masculine     | "cat"
  perro        | "perro"       | "perros"    | :masculine     | "dog"
  raton        | "ratón"       | "ratones"   | :masculine     | "mouse"
  conejo       | "conejo"      | "conejos"   | :masculine     | "rabbit"
  tortuga      | "tortuga"     | "tortugas"  | :feminine      | "turtle"
  pez          | "pez"         | "peces"     | :masculine     | "fish"
  pato         | "pato"        | "patos"     | :masculine     | "duck"
  aguila       | "águila"      | "águilas"   | :feminine      | "eagle"
  lampara      | "lámpara"     | "lámparas"  | :feminine      | "lamp"
  flor         | "flor"        | "flores"    | :feminine      | "flower"
  reloj        | "reloj"       | "relojes"   | :masculine     | "clock"
  pelota       | "pelota"      | "pelotas"   | :feminine      | "ball"
  caja         | "caja"        | "cajas"     | :feminine      | "box"
  libro        | "libro"       | "libros"    | :masculine     | "book"
}

// Such a feminine noun takes "el" and "un" in the singular, but its adjectives stay feminine.
pub fn Noun.starts_with_stressed_a(self) -> Bool { self is :aguila }

pub table Color | masculine: Str | feminine: Str | masculine_plural: Str | feminine_plural: Str {
  marron        | "marrón"       | "marrón"      | "marrones"            | "marrones"
  negro         | "negro"        | "negra"       | "negros"              | "negras"
  blanco        | "blanco"       | "blanca"      | "blancos"             | "blancas"
  gris          | "gris"         | "gris"        | "grises"              | "grises"
  rojo          | "rojo"         | "roja"        | "rojos"               | "rojas"
  amarillo      | "amarillo"     | "amarilla"    | "amarillos"           | "amarillas"
  verde         | "verde"        | "verde"       | "verdes"              | "verdes"
  azul          | "azul"         | "azul"        | "azules"              | "azules"
}
