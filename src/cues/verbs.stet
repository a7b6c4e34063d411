// The verbs that lead from a label to its serial number.

// Where a verb stands.
pub type Place =
  // "Serial number is:15" and "HA2/SN is 15", where it's read as the end of the label.
  | in_label
  // "The serial number on the case ends 15".
  | in_clause
  // "The serial number, on the case, is 15". Fewer verbs will do here, because of "the warranty for
  // this serial is valid, ending 3/4/2027".
  | after_remark
  // "Serial number J. Lee is 15", where it shows that the full stop was the name's.
  | after_name

// `later` is for a verb that another follows, as in "will be".
pub type Lead = now | later | not_at_all

pub table lead(word: Str, place: Place) -> Lead {
  "is" or "are"                            | _                            => :now
  _                                        | :in_label                    => :not_at_all
  "was" or "were" or "reads"               | _                            => :now
  "begins" or "starts"                     | :in_clause or :after_remark  => :now
  "be" or "starting" or "ends" or "ending" | :in_clause                   => :now
  "will"                                   | :after_remark or :after_name => :later
  "should"                                 | :after_remark                => :later
  _                                        | _                            => :not_at_all
}

pub fn leads(word: Str, place: Place) -> Bool { lead(word, place) is not :not_at_all }
