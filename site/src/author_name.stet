// Who did something in a case.
import ../../src/case_view { Author }

pub view AuthorName(author: Author) {
  <span>{author.name}</span>
  if author.email is some(email) { " " <span class="email">"({email})"</span> }
}
