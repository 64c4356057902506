// The tales that the teller knows.
import json { Json }
import ./night_train
import ./palace
import ./saltmarrow
import ./script { Script }

pub type Book = saltmarrow | night_train | palace
pub Book is Json

pub fn Book.script(self) -> Script {
  match self {
    :saltmarrow => saltmarrow.words
    :night_train => night_train.words
    :palace => palace.words
  }
}
