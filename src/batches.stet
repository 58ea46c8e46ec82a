// Sorts a job's icons into batches, each of which goes on one sheet as a whole.
import graph
import ./geometry { Extent }
import ./job { Job }
import ./pieces { Pieces }
import ./sheet_plan { SheetPlan, strategies }

pub type NoRoom = for_icon(name: Text, trimmed: Extent) | for_groups(names: List<Text>)

// These are positions in the job's icons, and in its distinct pieces.
pub data Batch { icons: List<Size>, pieces: List<Size> }

// Every icon is in one batch, and every batch fits on an empty sheet by some strategy.
pub fn batches_of(job: Job, pieces: Pieces) -> List<Batch> {
  for i, icon in job.icons {
    extent = pieces.distinct[pieces.of_icon[i]].extent
    fits_turned = job.may_turn and not icon.is_upright and job.spec.has_room_for(extent.turned())
    if not (job.spec.has_room_for(extent) or fits_turned) {
      fail NoRoom.for_icon(icon.name, extent)
    }
  }

  var batches = group_batches(job, pieces), batch_of_piece = Map<Size, Size>()
  for position, batch in batches {
    for id in batch.pieces { batch_of_piece[id] = position }
  }

  // An icon with no group goes wherever its picture already is.
  for i, icon in job.icons {
    if not icon.groups.is_empty() { continue }
    id = pieces.of_icon[i]
    position = batch_of_piece.get_or_insert(id, batches.size)
    if position == batches.size { batches.push(Batch { icons: [], pieces: [id] }) }
    batches[position].icons.push(i)
  }

  batches
}

// Groups that have an icon in common have to share a sheet. Groups that only have a picture in
// common share one if they fit, so that the picture is stored once.
fn group_batches(job: Job, pieces: Pieces) -> List<Batch> {
  var grouped = List<Size>()
  for i, icon in job.icons {
    if not icon.groups.is_empty() { grouped.push(i) }
  }

  var batches = List<Batch>()
  for cluster in linked(grouped, job, pieces, by_pictures: true) {
    if fitting_batch(cluster, job, pieces) is some(batch) {
      batches.push(batch)
      continue
    }

    required = linked(cluster, job, pieces, by_pictures: false).map(bundle => {
      fitting_batch(bundle, job, pieces)
        else fail NoRoom.for_groups(Set.of(bundle.flat_map(i => copy job.icons[i].groups)).keys())
    })

    batches.append(joined(required, job, pieces))
  }

  batches
}

// For batches that don't all fit on one sheet. It joins those that need the same picture, if they
// fit along with all that they've already joined.
fn joined(take batches: List<Batch>, job: Job, pieces: Pieces) -> List<Batch> {
  // A joined batch is kept at the root of its set.
  var sets = graph.UnionFind.new(), too_large = Set<List<Size>>()
  for positions in sharers(batches, pieces) {
    roots = Set.of(positions.map(position => sets.find(position))).keys().sorted()
    if roots.size == 1 { continue }
    icons = roots.flat_map(root => copy batches[root].icons)
    if too_large.has(icons) { continue }

    if fitting_batch(icons, job, pieces) is some(batch) {
      for root in roots { _ = sets.union(root, roots[0]) }
      batches[sets.find(roots[0])] = batch
    } else {
      too_large.add(icons)
    }
  }

  var kept = List<Batch>()
  for position, batch in batches {
    if sets.find(position) == position { kept.push(batch) }
  }

  kept
}

// Returns the positions of the batches that need each picture, without repeating a list. Those that
// have the most pixels in common come first.
fn sharers(batches: [Batch], pieces: Pieces) -> List<List<Size>> {
  var needed_by = Map<Size, List<Size>>()
  for position, batch in batches {
    for id in batch.pieces { needed_by.get_or_insert(id, []).push(position) }
  }

  var pixels = Map<List<Size>, Int>()
  for id, positions in needed_by {
    pixels.get_or_insert(positions, 0) += pieces.distinct[id].extent.area()
  }

  pixels.entry_list().sorted_by(entry => -entry.value).map(entry => copy entry.key)
}

fn fitting_batch(icons: [Size], job: Job, pieces: Pieces) -> Batch? {
  ids = Set.of(icons.map(i => pieces.of_icon[i])).keys()
  _ = try SheetPlan.holding(job.spec, pieces.distinct, ids, strategies(job.may_turn))
  Batch { icons: copy icons, pieces: ids }
}

type Link = group(Text) | piece(Size)

// Splits the icons into as many sets as it can, without parting two that have a link in common.
fn linked(icons: [Size], job: Job, pieces: Pieces, by_pictures: Bool) -> List<List<Size>> {
  var sets = graph.UnionFind.new(), first_with = Map<Link, Size>()
  for i in icons {
    var links = job.icons[i].groups.map(name => Link.group(name))
    if by_pictures { links.push(:piece(pieces.of_icon[i])) }
    for link in links { _ = sets.union(i, first_with.get_or_insert(link, i)) }
  }

  var members = Map<Size, List<Size>>()
  for i in icons { members.get_or_insert(sets.find(i), []).push(i) }
  members.values()
}
