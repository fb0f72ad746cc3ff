// The tab for the trip to town.
import ./checklist { Checklist }
import ./limits { Days, Limits }

pub view DownloadsScreen() {
  <div class="sides">
    <div class="side"><Checklist/></div>
    <div class="side"><Limits/><Days/></div>
  </div>
}
