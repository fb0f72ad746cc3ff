// The tab for the trip to town.
import ./checklist { Checklist }
import ./explanations { Backups, LeftOut }
import ./limits { Days, Limits }
import ./outlook { Outlook }

pub view DownloadsScreen() {
  <div class="sides">
    <div class="side"><Outlook/><Checklist/><LeftOut/></div>
    <div class="side"><Limits/><Days/><Backups/></div>
  </div>
}
