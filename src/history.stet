// The versions of records that corrections have replaced.
//
// Each has a row of its own. When memory is full, the store can't read or save a row that's as
// large as twenty versions may be. Searches needn't read past them, either.
import server/store
import ./record { Record }
import ./value { Value }

// A record's id, and the number of one of its versions.
pub type Key = (Text, Int)

pub type History { rows: store.Table<Key, Record> = store.Table() }
pub History is store.Tables { may edit }

pub fn History.new() -> History { History {} }

pub fn History.get(self, key: Key) -> Record? { @rows.get(key) }

pub fn History.add(edit self, id: Str, take replaced: Record) {
  @rows.insert((id, replaced.version), replaced)
}

pub fn History.fade(edit self, key: Key, take values: List<Value>) {
  version = @rows.get(key) else panic("a version is never removed")
  @rows.put(key, Record { ..version, values })
}

// Whether `rule` is true of what each version that has changed since `before` was, and now is.
pub inline fn History.all_changes(
  self,
  before: History,
  rule: fn(Key, Record?, Record?) -> Bool,
) -> Bool {
  @rows.all_changes(before.rows, rule)
}
