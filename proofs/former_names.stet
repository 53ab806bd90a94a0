// Lemmas that the package no longer uses, since `finds_all` and `is_recognized` cover them. They're
// only here because users' proofs may name them, and have to go on compiling.

part of archive

pub proof fn Archive.finds_added(self, bytes: [u8], added: Archive, stored: [u8]) {
  require @is_opened_from(bytes) and added.is_opened_from(stored) and stored.is_prefix_of(bytes)
  require added.is_complete()
  claim @keeps(added) and if bytes == stored { @matches(added) }

  @finds_all(bytes, added, stored)
}

pub proof fn Archive.is_recognized_once_added_to(self, stored: [u8], bytes: [u8]) {
  require @is_opened_from(stored) and @size() > 0 and stored.is_prefix_of(bytes)
  claim problem_of(0, bytes) != :foreign

  @is_recognized(stored, bytes)
}
