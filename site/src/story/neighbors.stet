// The people Dot wrote to, and the files that she wrote in.
import json { Json }

pub table Neighbor | short_name: Str | full_name: Str   | role: Str {
  june             | "June"          | "June Albrecht"  | "runs the Ferry Diner"
  teo              | "Teo"           | "Teo Barragan"   | "was her apprentice"
  pym              | "Mrs. Pym"      | "Adelaide Pym"   | "teaches piano"
  walt             | "Walt"          | "Walt Brandvold" | "sells hardware, and keeps the Grange's books"
  rao              | "Dr. Rao"       | "Dr. Nalini Rao" | "was her doctor"
}

pub Neighbor is Json

// The last file is the player's own.
pub table DraftFile | file_name: Str | recipient: Neighbor? {
  june              | "june.txt"     | :june
  teo               | "teo.txt"      | :teo
  pym               | "mrs_pym.txt"  | :pym
  walt              | "walt.txt"     | :walt
  rao               | "dr_rao.txt"   | :rao
  kiddo             | "kiddo.txt"    | none
}

pub fn Neighbor.file(self) -> DraftFile {
  claim result.recipient == self

  match self {
    :june => :june
    :teo => :teo
    :pym => :pym
    :walt => :walt
    :rao => :rao
  }
}
