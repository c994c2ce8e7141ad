// Making a visit.
part of progress

pub fn Progress.has_found(self, exhibit: Exhibit) -> Bool {
  is_found(exhibit.reader, exhibit.record, @explained)
}

pub fn Progress.obstacle_to(self, visit: Exhibit) -> Obstacle? {
  obstacle = @town().obstacle_to(visit)
  if @is_memorial_held and obstacle != :already_seen { :too_late } else { obstacle }
}

// Returns false if the visit can't be made, as when another tab has used the last day.
pub fn Progress.visit(edit self, exhibit: Exhibit) -> Bool {
  claim result == (old @has_found(exhibit) and old @obstacle_to(exhibit) is none)
  claim if old @is_memorial_held { not result }
  claim identical(self, Progress { ..old self, visits: @visits })
  claim if result {
    @visits == old @visits + [Visit { exhibit, after_postings: @sent.size, round: @round }]
  } else {
    identical(self, old self)
  }

  if not @has_found(exhibit) or @obstacle_to(exhibit) is not none { return false }
  @visits.push(Visit { exhibit, after_postings: @sent.size, round: @round })
  true
}
