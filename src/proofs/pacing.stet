// Terms for the claims about the order in which `interleave` takes the pixels.
part of pacing

pub spec fn is_by_arrival(pixels: [Pixel], survey: Survey) -> Bool {
  pixels.all(pixel => pixel < survey.turns.size) and every later in 0..pixels.size {
    every earlier in 0..later { survey.turns[pixels[earlier]] <= survey.turns[pixels[later]] }
  }
}

// Whether any two pixels of `mixed` come one from each list, or are in the order of their own kind.
pub spec fn keeps_order(mixed: [Pixel], open: [Pixel], sealed: [Pixel], survey: Survey) -> Bool {
  mixed.all(pixel => pixel < survey.turns.size) and every later in 0..mixed.size {
    every earlier in 0..later {
      (first, second) = (mixed[earlier], mixed[later])
      (open.has(first) and sealed.has(second))
        or (sealed.has(first) and open.has(second))
        or (open.has(first) and open.has(second) and survey.turns[first] <= survey.turns[second])
        or (sealed.has(first) and sealed.has(second) and survey.may_precede(first, second))
    }
  }
}

// Whether a sealed pixel only comes before open ones that arrive after its entry.
pub spec fn waits(mixed: [Pixel], open: [Pixel], sealed: [Pixel], survey: Survey) -> Bool {
  mixed.all(pixel => pixel < survey.turns.size) and every later in 0..mixed.size {
    every earlier in 0..later {
      (first, second) = (mixed[earlier], mixed[later])
      open.has(first) or sealed.has(second) or survey.entries[first] < survey.turns[second]
    }
  }
}

// Whether each count is of the pixels that are left in the areas that its own lies behind.
spec fn Queues.count_what_is_in_front(self, areas: Areas) -> Bool {
  opaque
  @left.size == areas.behind.size and every area, count in @in_front {
    count == range_list(0, @left.size).sum(other => @blocking(other, area, areas))
  }
}

spec fn Queues.blocking(self, other: Int, area: Int, areas: Areas) -> Int {
  is_in_front = areas.behind.get(other) is some(some(inner)) and inner == area
  if is_in_front and other < @left.size { @left[other].size } else { 0 }
}

spec fn Queues.total(self) -> Int { @left.sum(queue => queue.size) }

spec fn Queues.count_of(self, pixel: Pixel, areas: Areas) -> Int {
  is_numbered = pixel < areas.numbers.size and areas.numbers[pixel] < @left.size
  if is_numbered { @left[areas.numbers[pixel]].count_of(pixel) } else { 0 }
}

// Whether each area has a queue, with only its own pixels.
spec fn Queues.fit(self, areas: Areas) -> Bool {
  @left.size == areas.behind.size and every area, queue in @left {
    queue.all(pixel => pixel < areas.numbers.size and areas.numbers[pixel] == area)
  }
}

spec fn Queues.are_by_arrival(self, survey: Survey) -> Bool {
  every queue in @left {
    queue.all(pixel => pixel < survey.turns.size) and every sooner in 0..queue.size {
      every later in 0..sooner { survey.turns[queue[sooner]] <= survey.turns[queue[later]] }
    }
  }
}

// Whether all the pixels that are left may go after this one.
spec fn Queues.may_follow(self, pixel: Pixel, survey: Survey) -> Bool {
  every queue in @left { queue.all(other => survey.may_precede(pixel, other)) }
}

// Whether nothing is left in front of any area that's booked or held.
spec fn Agenda.has_only_unblocked(self, queues: Queues) -> Bool {
  @booked.items().all(wait => queues.in_front.get(wait.area) == 0)
    and @held.items().all(wait => queues.in_front.get(wait.area) == 0)
}

proof fn next_may_go(queues: Queues, area: Int, survey: Survey) {
  require queues.fit(survey.areas), queues.are_by_arrival(survey)
  require queues.count_what_is_in_front(survey.areas), queues.in_front.get(area) == 0
  claim if queues.left[area].last() is some(pixel) { queues.may_follow(pixel, survey) }
}
