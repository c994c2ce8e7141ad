// Making a visit.
part of progress

pub fn Progress.has_found(self, exhibit: Exhibit) -> Bool {
  is_found(exhibit.reader, exhibit.record, @explained)
}

pub fn Progress.visit_refusal(self, visit: Exhibit) -> VisitRefusal? {
  refusal = @town().visit_refusal(visit)
  if @is_memorial_held and refusal != :already_seen { :too_late } else { refusal }
}

// Returns false if the visit can't be made, as when another tab has used the last day.
pub fn Progress.visit(edit self, exhibit: Exhibit) -> Bool {
  claim result == (old @has_found(exhibit) and old @visit_refusal(exhibit) is none)
  claim if old @is_memorial_held { not result }
  claim identical(self, Progress { ..old self, visits: @visits })
  claim if result {
    @visits == old @visits + [Visit { exhibit, after_postings: @sent.size, round: @round }]
  } else {
    identical(self, old self)
  }

  if not @has_found(exhibit) or @visit_refusal(exhibit) is not none { return false }
  @visits.push(Visit { exhibit, after_postings: @sent.size, round: @round })
  true
}
