// A notes service for several customers. It knows nothing of telltale.

pub type Customer = ann | bo
pub data Note { owner: Customer, number: Int, title: Text }

pub type Request = add(Customer, Text) | read(Customer, Int) | search(Customer, Text)
pub type Refusal = title_taken | not_found

// Ways to leak a note without ever showing it.
pub type Bug = titles_shared | numbers_shared | search_counts_all

pub data Service { notes: List<Note> = [], bug: Bug? = none }

pub fn Request.sender(self) -> Customer {
  match self {
    :add(customer, _) | :read(customer, _) | :search(customer, _) => customer
  }
}

pub fn Service.handle(edit self, request: Request) -> Text fails Refusal {
  match request {
    :add(customer, title) => {
      if @consulted(customer, :titles_shared).any(note => note.title == title) { fail :title_taken }
      number = @consulted(customer, :numbers_shared).size + 1
      @notes.push(Note { owner: customer, number, title })
      "added note {number}"
    }
    :read(customer, number) => {
      own = @notes_of(customer)
      note = own.first_where(note => note.number == number) else fail :not_found
      note.title
    }
    :search(customer, word) => {
      "{@consulted(customer, :search_counts_all).count(note => note.title.contains(word))} found"
    }
  }
}

pub fn Service.notes_of(self, customer: Customer) -> List<Note> {
  @notes.filter(note => note.owner == customer)
}

// The customer's notes, or everyone's if the service has this bug.
fn Service.consulted(self, customer: Customer, bug: Bug) -> List<Note> {
  if @bug == bug { @notes } else { @notes_of(customer) }
}
