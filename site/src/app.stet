// Market Day: a study board for someone who's only online on trips to town.
import icons { Icon }
import messages
import site
import widgets/dialog
import widgets/tabs
import widgets/toasts
import ./navigation { Screen }
import ./rules/cleanup
import ./state
import ./views/board_menu { BoardMenu, Notices }
import ./views/board_screen { BoardScreen }
import ./views/downloads_screen { DownloadsScreen }
import ./views/editor { Editor }
import ./views/paste { Paste }
import ./views/room_screen { RoomScreen }

// She has no connection at home, so one visit has to save the whole page on her phone.
const config = site.Config {
  base: "./",
  offline: site.Offline { routes: ["", "index.html", "index.es.html"], files: ["icon.png"] },
  install: site.Install { name: "Día de Feria", icon: "icon.png", theme_color: "#6f1233" },
}

table Say   | text: Literal? {
  name      | `Market Day`
  motto     | `Fetch it in town. Study it at home.`
  sections  | `Sections`
  board     | `Board`
  downloads | `Download list`
  room      | `Make room`
  undo      | `Undo the last change`
}

Say is translated

view Page() {
  <header class="masthead" id="top">
    <hgroup><h1>{say(:name)}</h1><p>{say(:motto)}</p></hgroup>
    <button
      class="ghost icon"
      aria-label={say(:undo)}
      title={say(:undo)}
      disabled={not state.can_undo}
      on.click={state.undo_change()}
    >
      <Icon name={icons.undo_2}/>
    </button>
    <BoardMenu/>
  </header>
  <main>
    <Notices/>
    <tabs.Tabs
      id="screens"
      class="screens"
      aria-label={say(:sections)}
      items={Screen.all}
      selected={navigation.screen}
      on.select={navigation.go_to(value)}
    >
      view label(screen) { <TabLabel screen={screen}/> }
    </tabs.Tabs>
    <tabs.Panel id="screens" class="screen">
      match navigation.screen {
        :board => <BoardScreen/>
        :downloads => <DownloadsScreen/>
        :room => <RoomScreen/>
      }
    </tabs.Panel>
  </main>
  <Editor/>
  <Paste/>
  <dialog.ConfirmDialog/>
  <toasts.ToastList/>
}

view TabLabel(screen: Screen) {
  match screen {
    :board => <Label icon={icons.square_kanban} name={say(:board)}/>
    :downloads => <Label icon={icons.download} name={say(:downloads)} count={state.plan.list.size}/>
    :room => <Label
      icon={icons.trash_2}
      name={say(:room)}
      count={cleanup.deletable(state.course).size}
    />
  }
}

view Label(icon: icons.Drawing, name: Str, count: Int = 0) {
  <Icon name={icon}/>
  <span>{name}</span>
  if count > 0 { <span class="count">{count}</span> }
}
