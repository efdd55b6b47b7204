// The measurer's files: those that came with the page, and the notebook that's kept in his browser.
import json
import storage
import unicode
import ../rules/ground { BlockPoint }
import ../rules/notebook { Notebook, Reading, Underway }
import ../rules/town { BlockId }
import ../wrenmouth/archive
import ../wrenmouth/plan { wrenmouth }
import ../rules/offer { OldCourse }

fn read_notebook(text: Str) -> Notebook? {
  found = try json.try_decode<Notebook>(text)
  if found.is_on(wrenmouth) { found } else { none }
}

live saved = storage.slot("notebook", Notebook {}, from_text: read_notebook)

pub live is_unreadable = @saved.is_unreadable
pub live notes = @saved.value
pub live survey = @notes.added_to(archive.survey)
pub live courses = @notes.courses + archive.courses

pub fn record_block(reading: Reading, begun: Underway) {
  @saved.change(it => {
    it.add_reading(reading)
    it.put_underway(begun)
  })
}

pub fn record_nail(nail: BlockPoint, begun: Underway) {
  @saved.change(it => {
    it.add_nail(nail)
    it.put_underway(begun)
  })
}

pub fn forget_block(block: BlockId) { @saved.change(it => it.forget_block(block)) }
pub fn forget_nail(nail: BlockPoint) { @saved.change(it => it.forget_nail(nail)) }

pub fn has_name(name: Str) -> Bool {
  names = @courses.map(filed => filed.name) + archive.detours.map(filed => filed.name)
  names.any(other => unicode.name_key(other) == unicode.name_key(name))
}

pub fn file_course(filed: OldCourse) { @saved.change(it => it.courses.insert(0, filed)) }

pub fn forget_course(name: Str) { @saved.change(it => it.forget_course(name)) }
