// Keeps the recent cases in buckets that double in size as they age.

import ./bucket { Bucket, History, buckets_add_up, is_faithful, merged }
import ./change { Change }
import ./scoring { Case, Score }
import ./tally { Tally }

// A bucket's size is its number of known outcomes. If missing ones counted, a long run of them
// would merge all the known ones into a few buckets, in which a burst can't be told from a level.
// The window is searched each time a bucket fills, so a smaller one would cost more for each case.
const smallest_bucket = 16

// With this many of each size, no merged bucket is more than about an eighth of its own age.
const buckets_per_size = 16

// A change's cuts, as the positions of the cases just after them. Those outlast merges.
data HeldChange { start: Size, earliest_start: Size, latest_start: Size }

pub type Window {
  pub readonly full: List<Bucket> = [],  // The oldest is first.
  pub readonly filling: Bucket = Bucket.starting_at(0),
  pub readonly silent_drop: Bucket? = none,  // The latest stretch that went with no notice.
  held: HeldChange? = none,                  // The latest change that was too small to show.
  pub readonly history: History = proof_only([]),
}
  claim is_faithful(@full, @history)
  claim if @full.last() is some(newest) { newest.leads_to(@filling) }
  claim @filling.matches(@history) and @filling.end() == @history.size
  claim @filling.tally.scored < smallest_bucket
  claim if @silent_drop is some(dropped) {
    dropped.matches(@history) and dropped.end() <= @first_kept()
  }

pub fn Window.new() -> Window { Window {} }

// Returns the position of the oldest case that hasn't been dropped.
pub spec fn Window.first_kept(self) -> Int {
  if @full.is_empty() { @filling.start } else { @full[0].start }
}

// Says that the latest cases to be dropped went with no notice.
pub fn Window.follows_silent_drop(self) -> Bool {
  @silent_drop is some(dropped) and dropped.end() == (@full.first() else @filling).start
}

// Returns the tally of the cases that haven't been dropped.
pub fn Window.tally(self) -> Tally {
  claim result.describes(@history[@first_kept()..])

  var tally = @filling.tally
  for at, bucket in reverse @full {
    invariant tally.describes(
      @history[if at < @full.size { @full[at].start } else { @filling.start }..]
    )

    tally = tally.plus(bucket.tally)
  }

  tally
}

// Returns true if this case filled a bucket.
pub fn Window.add(edit self, number: Size, score: Score, category: Str) -> Bool {
  claim @history == old @history + [Case { number, score, category }]
  claim @first_kept() == (old self).first_kept() and identical(@silent_drop, old @silent_drop)
  claim if score is :missing { not result }
  claim if result {
    @full.last() is some(newest) and newest.end() == @history.size
  }

  @history = proof_only(@history + [Case { number, score, category }])
  @filling.add(number, score, category, @history)
  if @filling.tally.scored < smallest_bucket { return false }

  next = Bucket.starting_at(@filling.end())
  @full.push(replace(edit @filling, next))
  @compress()
  true
}

// Wherever a size has one bucket too many, merges its two oldest.
fn Window.compress(edit self) {
  var newest = @full.size - 1
  while newest >= buckets_per_size {
    oldest = newest - buckets_per_size
    if @full[oldest].tally.scored != @full[newest].tally.scored { return }
    @merge_with_next(oldest)
    newest = oldest
  }
}

fn Window.merge_with_next(edit self, at: Size) {
  require at + 1 < @full.size

  next = @full.remove(at + 1)
  @full[at].absorb(next, @history)
}

// Remembers a change that's too small to show, until another is held or any cases are dropped.
pub fn Window.hold(edit self, change: Change) {
  require change.is_inside(@full.size)

  @held = HeldChange {
    start: @full[change.cut].start,
    earliest_start: @full[change.earliest_cut].start,
    latest_start: @full[change.latest_cut].start,
  }
}

// Returns the change that's held back. A cut that has been merged away moves to its bucket's end.
pub fn Window.held_change(self) -> Change? {
  held = try @held
  Change {
    cut: @first_cut_from(held.start),
    earliest_cut: @first_cut_from(held.earliest_start),
    latest_cut: @first_cut_from(held.latest_start),
  }
}

fn Window.first_cut_from(self, position: Size) -> Size {
  @full.partition_point(bucket => bucket.start < position)
}

pub fn Window.drop_oldest(edit self, bucket_count: Size) {
  require bucket_count <= @full.size
  claim @history == old @history and identical(@silent_drop, old @silent_drop)
  claim identical(@full, (old @full)[bucket_count..]) and identical(@filling, old @filling)
  claim if bucket_count > 0 { @first_kept() > (old self).first_kept() }
  claim @history[@first_kept()..].count(case => case.score is not :missing)
    >= @full.sum(bucket => bucket.tally.scored)

  @full.remove_range(0, bucket_count)
  @held = none
  proof buckets_add_up(@full, @history)
}

// Drops the oldest buckets, and keeps a summary of them, since no notice will describe them.
pub fn Window.drop_in_silence(edit self, bucket_count: Size) {
  require 0 < bucket_count <= @full.size

  is_unbroken = @follows_silent_drop()
  oldest = merged(@full[..bucket_count], @history)
  @drop_oldest(bucket_count)
  if is_unbroken and edit @silent_drop is some(dropped) {
    dropped.absorb(oldest, @history)
  } else {
    @silent_drop = oldest
  }
}
