// The versions of records that corrections have replaced.
//
// When memory is full, the store can't save as much in one change as twenty versions may take. So
// each has a row of its own, and fades in two steps. The change that fades a record only marks its
// earlier versions with what's due, and from then on they're all read as faded. Later changes
// rewrite the rows, a few at a time, which alters nothing that can be read.
import server/store
import ./record { Record }
import ./schedule { Due }

// A record's id, and the number of one of its versions.
pub type Key = (Text, Int)

data VersionIndexes { subject: store.Index<Text> }

VersionIndexes is store.Indexes<Key, Record> {
  fn add_keys(edit self, _key: Key, version: Record) {
    if version.subject is some(subject) { @subject.add(subject) }
  }
}

pub type History {
  rows: store.Table<Key, Record, store.InMemory, VersionIndexes> = store.Table(),
  marks: store.Table<Key, List<Due>> = store.Table(),
}

pub History is store.Tables { may edit }

pub fn History.new() -> History { History {} }

// A version once `due` has been applied to it.
pub spec fn after(version: Record?, due: List<Due>) -> Record? {
  was = try version
  if not schedule.can_apply(was.values, due) { return was }
  Record { ..was, values: schedule.applied(was.values, due) }
}

// What `get` returns, for claims.
pub spec fn History.row(self, key: Key) -> Record? {
  if @marks.row(key) is some(due) { after(@rows.row(key), due) } else { @rows.row(key) }
}

pub fn History.get(self, key: Key) -> Record? {
  claim result == @row(key)

  row = try @rows.get(key)
  due = @marks.get(key) else return row
  Record { ..row, values: schedule.applied(row.values, due) }
}

pub fn History.count_with_subject(self, subject: Text) -> Int {
  @rows.count_by(it => it.subject, subject)
}

// The records that had this subject in an earlier version.
pub fn History.ids_with_subject(self, subject: Text) -> Set<Text> {
  claim every key: Key {
    if @row(key)?.subject == subject { result.has(key.0) }
  }

  Set.of(@rows.all_with_key(it => it.subject, subject).keys().map(key => key.0))
}

// allow(slow-guard): it's one lookup.
pub fn History.add(edit self, id: Str, take replaced: Record) {
  require not @marks.has((id, replaced.version))

  @rows.insert((id, replaced.version), replaced)
}

// Applies `due` to each version that came before `record`.
pub fn History.fade(edit self, id: Str, record: Record, due: List<Due>) {
  claim every key: Key {
    @row(key)
      == if key.0 == id and 1 <= key.1 < record.version {
        after((old self).row(key), due)
      } else {
        (old self).row(key)
      }
  }

  for version in 1..record.version {
    invariant every key: Key {
      @row(key)
        == if key.0 == id and 1 <= key.1 < version {
          after((old self).row(key), due)
        } else {
          (old self).row(key)
        }
    }

    @rewrite((id, version))  // An older mark mustn't be lost.
    @marks.put((id, version), due)
  }
}

// Whether the rows have nothing in them that can't be read.
pub spec fn History.is_rewritten(self) -> Bool {
  every key: Key { @marks.row(key) is none }
}

// Up to `limit` of the versions whose rows still have detail that they've lost.
pub fn History.to_rewrite(self, limit: Int) -> List<Key> {
  require limit >= 1
  claim result.is_empty() == @is_rewritten()

  @marks.all().limit(limit).keys()
}

pub fn History.rewrite(edit self, key: Key) {
  claim every other: Key { @row(other) == (old self).row(other) }
  claim @marks.row(key) is none

  if not @marks.has(key) { return }
  if @get(key) is some(faded) { @rows.put(key, faded) }
  @marks.remove(key)
}

// Whether `rule` is true of what each version that may have changed since `before` was, and now is.
pub inline fn History.all_changes(
  self,
  before: History,
  rule: fn(Key, Record?, Record?) -> Bool,
) -> Bool {
  @rows.all_changes(before.rows, (key, _, _) => rule(key, before.get(key), @get(key)))
    and @marks.all_changes(before.marks, (key, _, _) => rule(key, before.get(key), @get(key)))
}

// The total of `amount` over the versions that came before `record`. It's for counting memory, so
// it goes by the rows as they're stored, even if they have yet to be rewritten.
pub fn History.total_before(self, id: Str, record: Record, amount: fn(Record) -> Int) -> Int {
  var total = 0
  for version in 1..record.version {
    total += @rows.read((id, version), amount)
      else panic("a correction keeps the version that it replaces")
  }

  total
}

// How much that total, over all records, has gone up since `before`.
pub fn History.total_change(self, before: History, amount: fn(Record) -> Int) -> i128 {
  @rows.total_change(before.rows, amount)
}
