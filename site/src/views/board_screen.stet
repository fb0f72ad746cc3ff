// The tab that she uses from day to day.
import ./columns { Columns }
import ./outlook { Outlook }
import ./today { Today }

pub view BoardScreen() {
  <div class="sides overview"><Outlook/><Today/></div>
  <Columns/>
}
