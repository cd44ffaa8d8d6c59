// A store is a folder with a manifest and the segment files that it lists. A change saves a new
// segment and then replaces the manifest, so a crash leaves either the old store or the new one.
import file_changes
import io
import ./designs { Design, Field }
import ./keys
import ./manifests { Manifest }
import ./merging
import ./segments { Segment }
import ./trees
import ./widening { Row }

const manifest_name = "manifest"
const segment_suffix = ".segment"

pub data NoStore { folder: Text }
pub data OldManifest { newer_files: List<Text> }

// Makes an empty store, or leaves the one that's there as it is. Fails if that can't be opened.
pub fn create(path: Path) {
  folder = io.Folder.open_or_create(path)
  _lock = folder.lock()
  manifest = read_manifest(folder) catch NoStore(_) { Manifest {} }
  _ = open_segments(folder, manifest)
  folder.save(manifest_name, manifest.encode())
}

fn read_manifest(folder: io.Folder) -> Manifest {
  // No command gets a manifest that's too old for a segment in its folder.
  claim if succeeds {
    last io.Folder.list_names(_, _) returned names and every name in names {
      if is_segment_name(name) { accounts_for(result, name) }
    }
  }

  file = folder.name_of(manifest_name)
  contents = folder.read(manifest_name) catch io.Error { reason: :missing, .. } {
    // Taking this for an empty folder would let a new store overwrite the designs.
    if folder.list_names().any(is_segment_name) { fail trees.damaged(file, "it's missing") }
    fail NoStore { folder: folder.name }
  }

  manifest = manifests.decode(contents) else fail trees.damaged(file, "it isn't a valid manifest")
  newer = folder.list_names().filter(name => is_too_new(name, manifest))
  if newer.is_empty() { return manifest }

  // The names are in order already, except that 9.segment belongs before 10.segment.
  fail OldManifest {
    newer_files: newer.sorted_by(name => name.size).map(name => folder.name_of(name)),
  }
}

fn segment_name(number: Size) -> Text { "{number}{segment_suffix}" }

fn is_segment_name(name: Str) -> Bool {
  claim if name.strip_suffix(segment_suffix)?.to_u64() is not none { result }

  name.strip_suffix(segment_suffix) is some(digits)
    and not digits.is_empty()
    and digits.bytes.all(byte => byte.is_digit())
}

// An interrupted change can leave the segment with the manifest's next number, but no later one,
// since a change makes the manifest that it reads durable before it saves anything.
fn is_too_new(name: Str, manifest: Manifest) -> Bool {
  if not is_segment_name(name) { return false }
  number = name.trim_suffix(segment_suffix).to_u64() else return true  // It has too many digits.
  number > u64(manifest.next_number)
}

// Whether this manifest's store, or an interrupted change to it, could have saved the segment.
spec fn accounts_for(manifest: Manifest, name: Str) -> Bool {
  name.strip_suffix(segment_suffix)?.to_u64() is some(number) and number <= manifest.next_number
}

// The store as it was at one moment. Its files stay open, so later changes don't affect it.
pub type Snapshot { segments: List<Segment> }

pub fn open(path: Path) -> Snapshot {
  folder = io.Folder.open_to_read(path)
  _lock = folder.lock(shared: true)
  open_segments(folder, read_manifest(folder))
}

fn open_segments(folder: io.Folder, manifest: Manifest) -> Snapshot {
  Snapshot {
    segments: manifest.segments.map(summary => {
      Segment.new(summary, folder.open(segment_name(summary.number)))
    }),
  }
}

// Returns every design, in the order in which they were saved.
pub fn Snapshot.designs(edit self) -> List<Design> {
  var all = List<Design>()
  for edit segment in @segments { all.append(segment.live_designs()) }
  all
}

// Returns a row once for each of its keys in the range. Rows are numbered through all the segments.
pub fn Snapshot.rows_in(edit self, field: Field, range: keys.Range) -> List<Row> {
  var rows = List<Row>(), first_row = 0
  for edit segment in @segments {
    for row in segment.rows_in(field, range) { rows.push(first_row + row) }
    first_row += segment.summary.rows
  }

  rows
}

// Visits each folded style or subject that a design has, with its rows. One that several segments
// have is visited for each of them.
pub fn Snapshot.each_category(edit self, field: Field, visit: fn(Str, [Row])) {
  var first_row = 0
  for edit segment in @segments {
    segment.each_category(field, (category, rows) => {
      visit(category, rows.map(row => Row(first_row + row)))
    })

    first_row += segment.summary.rows
  }
}

pub fn Snapshot.design(edit self, row: Row) -> Design {
  var first_row = 0
  for edit segment in @segments {
    if row < first_row + segment.summary.rows { return segment.design(row - first_row) }
    first_row += segment.summary.rows
  }

  panic("a row comes from the snapshot's own indexes")
}

// Fails if anything is damaged, and otherwise returns the number of designs.
pub fn Snapshot.verify(edit self) -> Int {
  for edit segment in @segments { segment.verify() }
  @segments.sum(segment => segment.summary.fill().live)
}

pub fn Snapshot.pages_read(self) -> Int { @segments.sum(segment => segment.pages_read()) }

pub data Loss { file: Text, count: Size, reason: Text }
pub data Rescue { designs: List<Design> = [], losses: List<Loss> = [] }

// Returns the designs that can still be read, in the order in which they were saved, and how many
// each file has lost.
pub fn rescue(path: Path) -> Rescue {
  // Only the manifest is needed, and each design that it counts is either returned or lost.
  claim if read_manifest returned _ { succeeds }
  claim if succeeds {
    last read_manifest returned manifest
      and result.designs.size + result.losses.sum(loss => loss.count)
        == manifest.segments.sum(summary => summary.live_count())
  }

  claim never uses files except [files.read, io.Folder.lock]

  // The lock is held to the end, so that a file that's merged away isn't taken for a lost one.
  folder = io.Folder.open_to_read(path)
  _lock = folder.lock(shared: true)
  manifest = read_manifest(folder)
  var rescued = Rescue {}
  for summary in manifest.segments {
    (found, trouble) = salvage_segment(folder, summary)
    (live, lost) = summary.survivors(found)
    rescued.designs.append(live)
    if lost > 0 {
      file = folder.name_of(segment_name(summary.number))
      reason = trouble else "a design is missing or can't be decoded"
      rescued.losses.push(Loss { file, count: lost, reason })
    }
  }

  rescued
}

fn salvage_segment(folder: io.Folder, summary: segments.Summary) -> (List<Design?>, Text?) {
  file = folder.open(segment_name(summary.number)) catch e {
    return (List.filled<Design?>(summary.rows, none), "{e.reason}")
  }

  var segment = Segment.new(summary, file)
  segment.salvage()
}

// Edits that haven't been saved yet. `added` is found by the keys of the designs' names.
pub type Change { stored: Snapshot, added: Map<List<u8>, Design> = Map() }

// Saves all that `make_edits` does, or none of it if that fails. Other changes wait meanwhile.
pub fn change<E>(path: Path, make_edits: fn(edit Change) fails E) {
  // Success means that the manifest was saved, and every save is synced.
  claim if succeeds {
    last io.Folder.save(_, name, _, _, _) returned _ and name == manifest_name
  }

  claim before io.Folder.save(_, _, _, _, durable) { durable }

  // A manifest is only saved once its new segment is, and only then are other files removed.
  claim before io.Folder.save(_, name, contents, _, _) {
    if name == manifest_name {
      last save_segment returned after and contents == after.encode()
    }
  }

  claim before io.Folder.remove(_, name, _) {
    (last io.Folder.save(_, saved, _, _, _) returned _ and saved == manifest_name)
      and last save_segment returned after
      and is_segment_name(name)
      and not lists(after, name)
  }

  // A segment that's too new for the manifest that was read is neither removed nor overwritten.
  claim before io.Folder.remove(_, name, _) {
    last read_manifest returned found and accounts_for(found, name)
  }

  claim before io.Folder.save(_, name, _, _, _) {
    last read_manifest returned found
      and (name == manifest_name or name == segment_name(found.next_number))
  }

  claim before file_changes.remove_temps(_) {
    last io.Folder.save(_, saved, _, _, _) returned _ and saved == manifest_name
  }

  // The claims above cover every way in which a change alters a file.
  claim never uses files except [
    files.read,
    io.Folder.open_to_edit,
    io.Folder.lock,
    io.Folder.sync,
    io.Folder.save,
    io.Folder.remove,
    file_changes.remove_temps,
  ]

  folder = io.Folder.open_to_edit(path)
  _lock = folder.lock()

  // An interrupted change may have left its manifest unsynced. A refusal saves nothing, so without
  // this a power cut could undo what it was based on.
  folder.sync()
  before = read_manifest(folder)
  var edits = Change { stored: open_segments(folder, before) }
  make_edits(edit edits)

  after = save_segment(folder, edits, before.next_number)
  folder.save(manifest_name, after.encode())

  // Until that save has succeeded, a power cut could bring back a manifest that lists these files.
  {
    remove_unlisted(folder, before, after)
    if file_changes.remove_temps(path) > 0 { folder.sync() }
  } catch e {
    Log.line("flash: the change was saved, but an old file is left until the next one: {e}")
  }
}

pub fn Change.find(edit self, name: Str) -> Design? {
  key = designs.name_key(name)
  if @added.get(key) is some(design) { return design }
  for edit segment in @stored.segments {
    if segment.row_named(key) is some(row) { return segment.design(row) }
  }

  none
}

// Adds the design, in place of any that has its name.
pub fn Change.put(edit self, take design: Design) {
  key = designs.name_key(design.name)
  _ = @remove_stored(key)
  @added[key] = design
}

// Returns false if no design has that name.
pub fn Change.remove(edit self, name: Str) -> Bool {
  key = designs.name_key(name)
  if not @added.has(key) { return @remove_stored(key) }
  @added.retain((other, _) => other != key)
  true
}

fn Change.remove_stored(edit self, name_key: [u8]) -> Bool {
  for edit segment in @stored.segments {
    row = segment.row_named(name_key) else continue
    segment.remove(row)
    return true
  }

  false
}

// Saves the new designs, and those of the segments that merge with them, as one segment. Returns
// the manifest that commits the change.
fn save_segment(folder: io.Folder, take edits: Change, number: Size) -> Manifest {
  claim if succeeds {
    every summary in result.segments {
      (any segment in (old edits).stored.segments { segment.summary.number == summary.number })
        or any io.Folder.save(_, name, _, _, _) returned _ { name == segment_name(summary.number) }
    }
  }

  var summaries = edits.stored.segments.map(segment => segment.summary)
  kept = merging.segments_to_keep(summaries.map(summary => summary.fill()), edits.added.size)
  summaries.truncate(kept)

  var merged = Snapshot { segments: edits.stored.segments.split_off(kept) }
  var all = merged.designs()
  all.append(edits.added.values())
  if all.is_empty() { return Manifest { next_number: number, segments: summaries } }

  (contents, roots) = segments.build(all)
  folder.save(segment_name(number), contents)
  summaries.push(segments.Summary { number, rows: all.size, roots })
  Manifest { next_number: number + 1, segments: summaries }
}

spec fn lists(manifest: Manifest, name: Str) -> Bool {
  any summary in manifest.segments { segment_name(summary.number) == name }
}

// Removes the segments that were merged away, now or just before an earlier crash.
fn remove_unlisted(folder: io.Folder, before: Manifest, after: Manifest) {
  listed = Set.of(after.segments.map(summary => segment_name(summary.number)))
  for name in folder.list_names() {
    // The lock doesn't stop someone from copying a file in while the change runs.
    if is_too_new(name, before) { continue }
    if is_segment_name(name) and not listed.has(name) { folder.remove(name) }
  }
}
