// Says when a fitter should next review its tail, to look for pieces that can settle.

import ./promises { begins_with }

// There was a review when the stroke had `size` samples. The next is due when the corners have been
// decided past sample `next`.
data Review { size: Size, next: Int } where next >= 0

// The latest review decides. The others are kept since taking samples back can undo it.
pub type Schedule { reviews: List<Review> }
  claim @reviews.map(review => review.size).is_sorted()

// No review has seen more than `size` samples.
pub spec fn Schedule.is_within_first(self, size: Int) -> Bool {
  every review in @reviews { review.size <= size }
}

// The schedule is `earlier`, with more reviews that each saw over `size` samples.
pub spec fn Schedule.grew_from(self, earlier: Schedule, size: Int) -> Bool {
  begins_with(@reviews, earlier.reviews)
    and every i in earlier.reviews.size..@reviews.size { @reviews[i].size > size }
}

pub fn Schedule.new() -> Schedule { Schedule { reviews: [] } }

pub fn Schedule.is_due(self, decided: Size) -> Bool { decided > (@reviews.last()?.next else 0) }

// Takes note of a review of `size` samples, which left those from `unsettled` to `decided` as they
// were. A review refits all of those, so waiting for them to grow by a quarter keeps the total work
// in proportion to the stroke.
pub fn Schedule.put_off(edit self, size: Size, unsettled: Size, decided: Size) {
  require unsettled <= decided < size
  proved require @is_within_first(size)

  @reviews.push(Review { size, next: decided + (decided - unsettled) / 4 })
}

// Forgets every review, once a curve has settled. The tail that they saw is gone for good.
pub fn Schedule.restart(edit self) { @reviews.clear() }

// Forgets the reviews that saw more than `size` samples.
pub fn Schedule.go_back(edit self, size: Size) {
  claim @is_within_first(size) and (old self).grew_from(self, size)

  @reviews.truncate(@reviews.partition_point(review => review.size <= size))
}
