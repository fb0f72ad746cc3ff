// Market Day: a study board for someone who's only online on trips to town.
import messages
import ./views/columns { Columns }

table Say | text: Literal? {
  name    | `Market Day`
  motto   | `Fetch it in town. Study it at home.`
}

Say is translated

view Page() {
  <header class="masthead">
    <hgroup><h1>{say(:name)}</h1><p>{say(:motto)}</p></hgroup>
  </header>
  <main>
    <Columns/>
  </main>
}
