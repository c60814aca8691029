// Lemmas that only the proofs of settlement use.
part of settlement

proof fn first_are_issued_by(bill: Bill, notes: [Credit], count: Int, day: Date) {
  require is_permutation(notes, bill.credits) and 0 <= count <= notes.size
  require every at, note in notes { (note.issued_on <= day) == (at < count) }
  claim worth(notes[..count]) == worth(issued_by(bill, day))
  claim exact_less(bill, notes[..count]) == exact_less(bill, issued_by(bill, day))

  prove notes.filter(credit => credit.issued_on <= day) == notes[..count] by {
    filter_join(notes[..count], notes[count..], credit => credit.issued_on <= day)
    filter_all(notes[..count], credit => credit.issued_on <= day)
  }
}
