// A file of documents that are checked and released together.
import ./document { Document, Wording }

// The first document is the cover sheet, which has the file's title and its description.
pub data CaseFile { documents: List<Document> } where documents.size > 0

pub const cover_id = 1

pub fn CaseFile.new(cover: Wording) -> CaseFile {
  CaseFile { documents: [Document { id: cover_id, text: cover.as_text() }] }
}

pub fn CaseFile.title(self) -> Str { @documents[0].title() }
