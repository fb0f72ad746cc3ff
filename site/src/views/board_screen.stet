// The tab that she uses from day to day.
import messages
import ../state
import ./columns { Columns }
import ./limits { Days, Limits }
import ./outlook { Outlook }
import ./today { Today }

table Say | text: Literal? {
  welcome | `Set up your board`
  first   | `Say how much data and space you have, and when you're next in town.`
  second  | `Add the lessons that you want, each with the earlier ones that it needs.`
  third   | `In town, open the download list and tick off each lesson as you get it.`
}

Say is translated

pub view BoardScreen() {
  if state.course.lessons.is_empty() {
    <div class="setup">
      <section class="panel">
        <h2>{say(:welcome)}</h2>
        <ol><li>{say(:first)}</li><li>{say(:second)}</li><li>{say(:third)}</li></ol>
      </section>
      <Limits/>
      <Days/>
    </div>
  } else {
    <div class="sides overview"><Outlook/><Today/></div>
  }
  <Columns/>
}
