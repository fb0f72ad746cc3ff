// The tab for the trip to town.
import ./checklist { Checklist }
import ./limits { Days, Limits }
import ./outlook { Outlook }

pub view DownloadsScreen() {
  <div class="sides">
    <div class="side"><Outlook/><Checklist/></div>
    <div class="side"><Limits/><Days/></div>
  </div>
}
