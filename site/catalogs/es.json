{
  "deps/extra/sortable/sortable.Say.sortable_handle: Move {row}": "Mover {row}",
  "deps/extra/sortable/sortable.Say.sortable_lifted: Picked up {row}, {at} of {count} in {list}. The arrow keys move it, Space drops it, and Escape cancels.": "Tomaste {row}, {at} de {count} en {list}. Muévela con las flechas, suéltala con Espacio o cancela con Escape.",
  "deps/extra/sortable/sortable.Say.sortable_moved: {row} is {at} of {count} in {list}.": "{row} es la {at} de {count} en {list}.",
  "deps/extra/sortable/sortable.Say.sortable_dropped: Dropped {row}, {at} of {count} in {list}.": "Soltaste {row}, {at} de {count} en {list}.",
  "deps/extra/sortable/sortable.Say.sortable_canceled: Canceled. {row} is back at {at} of {count} in {list}.": "Cancelado. {row} vuelve a ser la {at} de {count} en {list}.",
  "deps/extra/sortable/sortable.Say.sortable_gone: {row} is no longer in {list}.": "{row} ya no está en {list}.",
  "document: Market Day": "Día de Feria",
  "document: Choose which lessons to download in town, so there is enough to study until the next trip.": "Elige qué lecciones descargar en el pueblo, para tener qué estudiar hasta el próximo viaje.",
  "site/src/app.Say.name: Market Day": "Día de Feria",
  "site/src/app.Say.motto: Fetch it in town. Study it at home.": "Descarga en el pueblo. Estudia en casa.",
  "site/src/app.Say.sections: Sections": "Secciones",
  "site/src/app.Say.board: Board": "Tablero",
  "site/src/app.Say.downloads: Download list": "Descargas",
  "site/src/app.Say.room: Make room": "Hacer espacio",
  "site/src/app.Say.undo: Undo the last change": "Deshacer el último cambio",
  "site/src/example.Say.math: Math": "Matemática",
  "site/src/example.Say.english: English": "Inglés",
  "site/src/example.Say.science: Science": "Ciencia",
  "site/src/example.Say.humanities: Humanities": "Letras",
  "site/src/example.Say.fractions: Fractions": "Fracciones",
  "site/src/example.Say.formulas: Algebra formula sheet": "Fórmulas de álgebra",
  "site/src/example.Say.equations: Linear equations": "Ecuaciones lineales",
  "site/src/example.Say.systems: Systems of equations": "Sistemas de ecuaciones",
  "site/src/example.Say.graphs: Graphing lines": "Gráficas de rectas",
  "site/src/example.Say.quadratics: Quadratic equations": "Ecuaciones cuadráticas",
  "site/src/example.Say.present: Present simple": "Presente simple",
  "site/src/example.Say.past: Past simple": "Pasado simple",
  "site/src/example.Say.story: Telling a story": "Contar una historia",
  "site/src/example.Say.listening: Listening: at the market": "Audio: en el mercado",
  "site/src/example.Say.cell: The cell": "La célula",
  "site/src/example.Say.photosynthesis: Photosynthesis": "La fotosíntesis",
  "site/src/example.Say.potatoes: How potatoes survive frost": "Cómo resiste la papa las heladas",
  "site/src/example.Say.motion: Speed and motion": "Velocidad y movimiento",
  "site/src/example.Say.rivers: Deep Rivers, chapter 1": "Los ríos profundos, capítulo 1",
  "site/src/example.Say.inca_road: The Inca road (video)": "El Qhapaq Ñan (video)",
  "site/src/actions.Say.moved: “{title}” moved to {stage}.": "“{title}” pasó a {stage}.",
  "site/src/actions.Say.downloaded: “{title}” is on your phone, and used {size} of this trip's data.": "“{title}” está en tu celular y gastó {size} de los datos de este viaje.",
  "site/src/actions.Say.unstored: “{title}” is wanted again. If you delete its file, look up your free space again.": "“{title}” volvió a Quiero. Si borras su archivo, vuelve a mirar tu espacio libre.",
  "site/src/actions.Say.uncounted: “{title}” is wanted again. It didn't free its whole size, so look up your free space again.": "“{title}” volvió a Quiero. No liberó todo su tamaño, así que vuelve a mirar tu espacio libre.",
  "site/src/actions.Say.learned: You've learned “{title}”!": "¡Aprendiste “{title}”!",
  "site/src/state.Say.undo: Undo": "Deshacer",
  "site/src/views/advice.Say.delete: Deleting what you've learned would make room for {time} more.": "Si borras lo que ya aprendiste, habrá espacio para {time} más.",
  "site/src/views/advice.Say.see: See what can go": "Ver qué se puede borrar",
  "site/src/views/advice.Say.no_limits: Nothing can be downloaded until you say how much data you have.": "No se puede descargar nada hasta que digas cuántos datos tienes.",
  "site/src/views/advice.Say.set_limits: Set your limits": "Poner tus límites",
  "site/src/views/advice.Say.more_data: More data or smaller lessons would help.": "Ayudaría tener más datos o lecciones más livianas.",
  "site/src/views/advice.Say.more_space: More free space or smaller lessons would help.": "Ayudaría tener más espacio libre o lecciones más livianas.",
  "site/src/views/advice.Say.more_of_both: Smaller lessons would help, or else more of both data and free space.": "Ayudaría tener lecciones más livianas, o más datos y también más espacio libre.",
  "site/src/views/advice.Say.more_lessons: Add more lessons to fill the gap.": "Agrega más lecciones para llenar los días vacíos.",
  "site/src/views/board_menu.Say.menu: Your board": "Tu tablero",
  "site/src/views/board_menu.Say.privacy: Your board stays on this phone. A copy keeps it safe, or passes it to someone else.": "Tu tablero se queda en este celular. Con una copia lo proteges o se lo pasas a otra persona.",
  "site/src/views/board_menu.Say.save_copy: Save a copy": "Guardar una copia",
  "site/src/views/board_menu.Say.open_copy: Open a copy": "Abrir una copia",
  "site/src/views/board_menu.Say.start_again: Start a new board": "Empezar un tablero nuevo",
  "site/src/views/board_menu.Say.replace_question: Replace your board?": "¿Reemplazar tu tablero?",
  "site/src/views/board_menu.Say.replace_detail: {count, plural, one {Its lesson} other {Its # lessons}} will be taken off.": "{count, plural, one {Se quitará su lección} other {Se quitarán sus # lecciones}}.",
  "site/src/views/board_menu.Say.replace: Replace it": "Reemplazarlo",
  "site/src/views/board_menu.Say.opened: Opened the copy. Check that its data and free space are right for this phone.": "Se abrió la copia. Revisa que los datos y el espacio libre sean los de este celular.",
  "site/src/views/board_menu.Say.not_a_board: That file isn't a copy of a board.": "Ese archivo no es la copia de un tablero.",
  "site/src/views/board_menu.Say.started: Started a new board.": "Empezaste un tablero nuevo.",
  "site/src/views/board_menu.Say.example: This is an example, so try anything you like.": "Esto es un ejemplo. Prueba lo que quieras.",
  "site/src/views/board_menu.Say.start_own: Start my own board": "Empezar mi tablero",
  "site/src/views/board_menu.Say.keep_example: Keep this one": "Usar este",
  "site/src/views/board_menu.Say.unreadable: The board that was saved here couldn't be read. If you have a copy, open it from the menu.": "No se pudo leer el tablero que estaba guardado aquí. Si tienes una copia, ábrela desde el menú.",
  "site/src/views/board_screen.Say.welcome: Set up your board": "Prepara tu tablero",
  "site/src/views/board_screen.Say.first: Say how much data and space you have, and when you're next in town.": "Indica cuántos datos y cuánto espacio tienes, y cuándo vas al pueblo.",
  "site/src/views/board_screen.Say.second: Add the lessons that you want, each with the earlier ones that it needs.": "Agrega las lecciones que quieres, cada una con las que necesita antes.",
  "site/src/views/board_screen.Say.third: In town, open the download list and tick off each lesson as you get it.": "En el pueblo, abre Descargas y marca cada lección cuando la tengas.",
  "site/src/views/card.Say.after: After {titles}": "Después de {titles}",
  "site/src/views/card.Say.listed: In the list": "En la lista",
  "site/src/views/card.Say.progress: {percent}% done": "{percent}% hecho",
  "site/src/views/card.Say.got_it: I have it": "Ya la tengo",
  "site/src/views/card.Say.start: Start": "Empezar",
  "site/src/views/card.Say.finish: Learned": "Aprendida",
  "site/src/views/card.Say.get_stuck: I'm stuck": "Me trabé",
  "site/src/views/card.Say.get_unstuck: I get it now": "Ya entendí",
  "site/src/views/card.Say.stuck: Stuck": "Necesito ayuda",
  "site/src/views/card.Say.reference: Reference": "De consulta",
  "site/src/views/card.Say.deleted: Not on my phone": "No está en mi celular",
  "site/src/views/card_menu.Say.more: More for {title}": "Más opciones para {title}",
  "site/src/views/card_menu.Say.change: Edit": "Editar",
  "site/src/views/card_menu.Say.move_to: Move to {stage}": "Pasar a {stage}",
  "site/src/views/card_menu.Say.put_first: Put it first": "Ponerla primero",
  "site/src/views/card_menu.Say.must_get: Must get": "Imprescindible",
  "site/src/views/card_menu.Say.keep: Keep for reference": "Conservar para consulta",
  "site/src/views/card_menu.Say.remove: Remove from the board": "Quitar del tablero",
  "site/src/views/card_menu.Say.remove_question: Remove “{title}”?": "¿Quitar “{title}”?",
  "site/src/views/card_menu.Say.remove_detail: It's needed for {titles}, which will then be suggested without it.": "Hace falta para {titles}. Si la quitas, ya no contará como requisito.",
  "site/src/views/card_menu.Say.passed_down: {titles} will need {needs} instead.": "Hace falta para {titles}. Si la quitas, el requisito pasará a ser {needs}.",
  "site/src/views/card_menu.Say.remove_anyway: Remove": "Quitar",
  "site/src/views/card_menu.Say.removed: Removed “{title}”.": "Quitaste “{title}”.",
  "site/src/views/checklist.Say.heading: Download these, in this order": "Descarga esto, en este orden",
  "site/src/views/checklist.Say.total: {count, plural, one {# lesson} other {# lessons}} to get · {size} · {time}": "{count, plural, one {# lección} other {# lecciones}} · {size} · {time}",
  "site/src/views/checklist.Say.all_done: That's everything for this trip.": "Eso es todo por este viaje.",
  "site/src/views/checklist.Say.none_wanted: There's nothing to download yet. Add the lessons that you want on the board.": "Aún no hay nada que descargar. Agrega al tablero las lecciones que quieres.",
  "site/src/views/checklist.Say.none_needed: You don't need to download anything this time.": "Esta vez no necesitas descargar nada.",
  "site/src/views/checklist.Say.marked_left_out: A lesson that you must get can't be downloaded this time. The reason is below.": "Esta vez no se puede descargar una lección imprescindible. Abajo dice por qué.",
  "site/src/views/checklist.Say.none_fit: None of the lessons that you want can be downloaded this time. The reasons are below.": "Esta vez no se puede descargar ninguna de las lecciones que quieres. Abajo dice por qué.",
  "site/src/views/checklist.Say.early: Your trip is on {day}. Ticks count against its data, and may change the list.": "Tu viaje es el {day}, así que lo que marques se descuenta de sus datos y puede cambiar la lista.",
  "site/src/views/checklist.Say.in_town: I'm in town today": "Hoy estoy en el pueblo",
  "site/src/views/checklist.Say.open: Open": "Abrir",
  "site/src/views/checklist.Say.copy_list: Copy": "Copiar",
  "site/src/views/checklist.Say.copied: The list is copied, ready to paste into a message.": "Se copió la lista. Ya puedes pegarla en un mensaje.",
  "site/src/views/checklist.Say.not_copied: This browser wouldn't copy it.": "Este navegador no dejó copiarla.",
  "site/src/views/columns.Say.add: Add a lesson": "Agregar una lección",
  "site/src/views/columns.Say.no_wanted: Add the lessons that you'd like to get. Those at the top are chosen first.": "Agrega las lecciones que te gustaría tener. Las de arriba se eligen primero.",
  "site/src/views/columns.Say.no_on_phone: Lessons land here once you've downloaded them.": "Aquí llegan las lecciones que ya descargaste.",
  "site/src/views/columns.Say.no_studying: Start a lesson that's on your phone.": "Empieza una lección que esté en tu celular.",
  "site/src/views/columns.Say.no_learned: What you finish goes here.": "Aquí va lo que terminas.",
  "site/src/views/columns.Say.paste: Paste a list": "Pegar una lista",
  "site/src/views/editor.Say.learned: I've learned it, and it's on my phone": "Ya la aprendí y está en mi celular",
  "site/src/views/editor.Say.deleted: I've learned it, and it's not on my phone": "Ya la aprendí y no está en mi celular",
  "site/src/views/editor.Say.keep: Keep it for reference, even once it's learned": "Conservarla para consulta, aunque ya la haya aprendido",
  "site/src/views/editor.Say.add_heading: Add a lesson": "Agregar una lección",
  "site/src/views/editor.Say.edit_heading: Edit the lesson": "Editar la lección",
  "site/src/views/editor.Say.title: Title": "Título",
  "site/src/views/editor.Say.size: Size in MB": "Tamaño en MB",
  "site/src/views/editor.Say.minutes: Minutes to study": "Minutos de estudio",
  "site/src/views/editor.Say.link: Link to download it (optional)": "Enlace para descargarla (opcional)",
  "site/src/views/editor.Say.status: Where is it now?": "¿Dónde está ahora?",
  "site/src/views/editor.Say.wanted: I still need to download it": "Todavía tengo que descargarla",
  "site/src/views/editor.Say.on_phone: It's already on my phone": "Ya está en mi celular",
  "site/src/views/editor.Say.cancel: Cancel": "Cancelar",
  "site/src/views/editor.Say.save: Save": "Guardar",
  "site/src/views/editor.Say.save_and_add: Save and add another": "Guardar y agregar otra",
  "site/src/views/editor.Say.saved: Saved “{title}”.": "Guardaste “{title}”.",
  "site/src/views/editor.Say.discard_question: Throw away what you've typed?": "¿Descartar lo que escribiste?",
  "site/src/views/editor.Say.discard: Throw it away": "Descartarlo",
  "site/src/views/editor.Say.keep_typing: Keep typing": "Seguir escribiendo",
  "site/src/views/editor.Say.no_title: Give the lesson a title.": "Ponle un título a la lección.",
  "site/src/views/editor.Say.no_subject: Say which subject it's in.": "Indica de qué curso es.",
  "site/src/views/editor.Say.bad_size: The size has to be from 0.01 to {most, number} MB.": "El tamaño debe ser de 0.01 a {most, number} MB.",
  "site/src/views/editor.Say.bad_minutes: The time has to be from 1 to {most, number} minutes.": "El tiempo debe ser de 1 a {most, number} minutos.",
  "site/src/views/editor.Say.unpicked_need: Pick the earlier lesson from the list, or clear what you've typed there.": "Elige de la lista la lección que necesita antes, o borra lo que escribiste ahí.",
  "site/src/views/editor.Say.bad_link: The link has to begin with https:// or http://.": "El enlace debe empezar con https:// o http://.",
  "site/src/views/editor.Say.circular: It can't need a lesson that comes after it.": "No puede necesitar una lección que va después de ella.",
  "site/src/views/editor.Say.gone: This lesson has been removed in another tab.": "Esta lección se quitó en otra pestaña.",
  "site/src/views/explanations.Say.backups: If you get stuck": "Si te trabas",
  "site/src/views/explanations.Say.after_trip: After your trip on {day}. What the calendar has you study before then isn't counted.": "Después de tu viaje del {day}, sin contar lo que estudiarás antes según el calendario.",
  "site/src/views/explanations.Say.stuck_in: Stuck in": "Si te trabas en",
  "site/src/views/explanations.Say.turn_to: Turn to “{title}”. You'll have {time} of other work.": "Pasa a “{title}”. Tendrás {time} de otros cursos.",
  "site/src/views/explanations.Say.nowhere: You'll have nothing else to turn to. Add a small lesson in another subject, one that you could start straight away.": "No tendrás otra cosa que estudiar. Agrega una lección liviana de otro curso, que puedas empezar de inmediato.",
  "site/src/views/explanations.Say.missed: You'll have nothing else to turn to. “{title}” would give you another subject.": "No tendrás otra cosa que estudiar. “{title}” te daría otro curso.",
  "site/src/views/explanations.Say.left_out: Not this time": "Esta vez no",
  "site/src/views/explanations.Say.waits_for: It has to wait for {titles}.": "Tiene que esperar a {titles}.",
  "site/src/views/explanations.Say.takes: Adding it would take {more}.": "Para agregarla harían falta {more}.",
  "site/src/views/explanations.Say.takes_with: With {titles}, it would take {more}.": "Junto con {titles}, harían falta {more}.",
  "site/src/views/explanations.Say.data_short: {size} more data": "{size} más de datos",
  "site/src/views/explanations.Say.space_short: {size} more space": "{size} más de espacio",
  "site/src/views/explanations.Say.both_short: {data} more data and {space} more space": "{data} más de datos y {space} más de espacio",
  "site/src/views/explanations.Say.not_needed: You'll have enough without it. Mark it Must get if you want it anyway.": "Tendrás suficiente sin ella. Si igual la quieres, márcala como Imprescindible.",
  "site/src/views/limits.Say.listed: {size} in the list": "{size} en la lista",
  "site/src/views/limits.Say.limits: Your limits": "Tus límites",
  "site/src/views/limits.Say.allowance: Data for each trip, in MB": "Datos para cada viaje, en MB",
  "site/src/views/limits.Say.free_space: Free space on your phone now, in MB": "Espacio libre en tu celular ahora, en MB",
  "site/src/views/limits.Say.used: {size} used": "{size} gastados",
  "site/src/views/limits.Say.spare: {size} to spare": "sobran {size}",
  "site/src/views/limits.Say.over_data: You've downloaded {size} more than your data allows.": "Descargaste {size} más de lo que alcanzan tus datos.",
  "site/src/views/limits.Say.over_space: You've stored more than would have fit. Look up the free space in your phone's settings.": "Guardaste más de lo que cabía. Mira el espacio libre en los ajustes de tu celular.",
  "site/src/views/limits.Say.count_again: Start the data count again": "Reiniciar la cuenta de datos",
  "site/src/views/limits.Say.counting_again: The data count is back at zero.": "La cuenta de datos volvió a cero.",
  "site/src/views/limits.Say.use_spare: Use spare data to get ahead": "Adelantar con los datos que sobren",
  "site/src/views/limits.Say.days: Your days": "Tus días",
  "site/src/views/limits.Say.trip_day: Next day in town": "Próximo día en el pueblo",
  "site/src/views/limits.Say.out_of_range: {field}: enter a number from 1 to {most}.": "{field}: escribe un número de 1 a {most}.",
  "site/src/views/limits.Say.bad_amount: {field}: enter a number from 0 to {most, number}, with two decimals at most.": "{field}: escribe un número de 0 a {most, number}, con dos decimales como máximo.",
  "site/src/views/limits.Say.today: Today": "Hoy",
  "site/src/views/limits.Say.tomorrow: Tomorrow": "Mañana",
  "site/src/views/limits.Say.days_apart: Days between trips": "Días entre viajes",
  "site/src/views/limits.Say.daily_minutes: Minutes of study a day": "Minutos de estudio al día",
  "site/src/views/must_get.Say.must_get: Must get": "Imprescindible",
  "site/src/views/outlook.Say.enough: After this trip, you'll have enough work until {day}": "Con este viaje tendrás qué estudiar hasta el {day}",
  "site/src/views/outlook.Say.short: After this trip, you'll be {time} short before {day}": "Con este viaje te faltará material para {time} antes del {day}",
  "site/src/views/outlook.Say.trip_today: You're in town today.": "Hoy vas al pueblo.",
  "site/src/views/outlook.Say.trip_tomorrow: You're in town tomorrow.": "Mañana vas al pueblo.",
  "site/src/views/outlook.Say.trip_in: You're in town in {days} days.": "Vas al pueblo en {days} días.",
  "site/src/views/outlook.Say.stored: Your phone has {time} of work that you can do.": "Tu celular tiene {time} de trabajo que ya puedes hacer.",
  "site/src/views/outlook.Say.runs_out: That runs out before you get there.": "Se acabará antes de que vayas.",
  "site/src/views/outlook.Say.nothing_stored: Your phone has no work that you can do.": "Tu celular no tiene trabajo que puedas hacer.",
  "site/src/views/outlook.Say.added: The list adds {time}.": "La lista suma {time}.",
  "site/src/views/outlook.Say.calendar: Your study, day by day": "Tu estudio, día por día",
  "site/src/views/outlook.Say.agenda: Each day's lessons": "Las lecciones de cada día",
  "site/src/views/outlook.Say.town: Town": "Feria",
  "site/src/views/outlook.Say.nothing: nothing to study": "nada que estudiar",
  "site/src/views/outlook.Say.to_download: Still to download": "Por descargar",
  "site/src/views/paste.Say.heading: Paste a list": "Pegar una lista",
  "site/src/views/paste.Say.format: One lesson to a line: subject; title; MB; minutes; earlier lessons; link": "Una lección por línea: curso; título; MB; minutos; lecciones previas; enlace",
  "site/src/views/paste.Say.first_example: Math; Fractions; 30; 60": "Matemática; Fracciones; 30; 60",
  "site/src/views/paste.Say.second_example: Math; Decimals; 10.5; 45": "Matemática; Decimales; 10.5; 45",
  "site/src/views/paste.Say.third_example: Science; Speed; 5; 30; Decimals": "Ciencia; Velocidad; 5; 30; Decimales",
  "site/src/views/paste.Say.earlier: The last two are optional. With no earlier lessons, it follows the line above in its subject. Write “-” for none, or join titles with “+”. A spreadsheet's rows work too.": "Los dos últimos son opcionales. Sin lecciones previas, va después de la línea anterior de su curso. Escribe “-” si no necesita ninguna, o une los títulos con “+”. También sirven las filas de una hoja de cálculo.",
  "site/src/views/paste.Say.box: Your list": "Tu lista",
  "site/src/views/paste.Say.mistakes: {count, plural, one {# line needs} other {# lines need}} correcting first.": "Primero hay que corregir {count, plural, one {# línea} other {# líneas}}.",
  "site/src/views/paste.Say.counts: {added, number} new, {changed, number} changed, {unchanged, number} unchanged.": "{added, plural, one {# nueva} other {# nuevas}}, {changed, number} con cambios, {unchanged, number} sin cambios.",
  "site/src/views/paste.Say.no_change: Nothing would change.": "No cambiaría nada.",
  "site/src/views/paste.Say.apply: Apply the list": "Aplicar la lista",
  "site/src/views/paste.Say.applied: The list is on your board.": "La lista ya está en tu tablero.",
  "site/src/views/paste.Say.question: Throw away this list?": "¿Descartar esta lista?",
  "site/src/views/paste_mistakes.Say.line: Line {number}": "Línea {number}",
  "site/src/views/paste_mistakes.Say.too_many_fields: It has more than six fields.": "Tiene más de seis campos.",
  "site/src/views/paste_mistakes.Say.no_subject: The subject is missing.": "Falta el curso.",
  "site/src/views/paste_mistakes.Say.no_title: The title is missing. Put “;” between the fields.": "Falta el título. Separa los campos con “;”.",
  "site/src/views/paste_mistakes.Say.no_size: The size is missing.": "Falta el tamaño.",
  "site/src/views/paste_mistakes.Say.bad_size: The size has to be from 0.01 to {most} MB, with two decimals at most.": "El tamaño debe ser de 0.01 a {most} MB, con dos decimales como máximo.",
  "site/src/views/paste_mistakes.Say.no_minutes: The minutes are missing.": "Faltan los minutos.",
  "site/src/views/paste_mistakes.Say.bad_minutes: The time has to be from 1 to {most} whole minutes.": "El tiempo debe ser de 1 a {most} minutos enteros.",
  "site/src/views/paste_mistakes.Say.bad_earlier: A “+” needs an earlier lesson's title on each side.": "Cada “+” necesita el título de una lección previa a cada lado.",
  "site/src/views/paste_mistakes.Say.bad_link: The link has to be a web address that begins with https:// or http://.": "El enlace debe ser una dirección web que empiece con https:// o http://.",
  "site/src/views/paste_mistakes.Say.repeats: Line {line} is already this lesson.": "Esta lección ya está en la línea {line}.",
  "site/src/views/paste_mistakes.Say.matches_two: Two lessons on your board have this subject and title. Rename one of them.": "Dos lecciones de tu tablero tienen este curso y este título. Cámbiale el nombre a una.",
  "site/src/views/paste_mistakes.Say.not_found: The earlier lesson “{title}” isn't on your board or in the list.": "La lección previa “{title}” no está en tu tablero ni en la lista.",
  "site/src/views/paste_mistakes.Say.either_of_two: The earlier lesson “{title}” could be either of two. Rename one of them.": "La lección previa “{title}” podría ser cualquiera de dos. Cámbiale el nombre a una.",
  "site/src/views/paste_mistakes.Say.circle: It would need “{title}”, and so the earlier lessons would go round in a circle.": "Necesitaría “{title}”, y así las lecciones previas formarían un círculo.",
  "site/src/views/paste_mistakes.Say.board_full: It would take your board past {most} lessons.": "Tu tablero pasaría de {most} lecciones.",
  "site/src/views/paste_preview.Say.kept: Sizes that stay": "Tamaños que no cambian",
  "site/src/views/paste_preview.Say.keeps_size: “{title}” keeps its {size}, though the list says {listed}.": "“{title}” conserva sus {size}, aunque la lista dice {listed}.",
  "site/src/views/paste_preview.Say.why_kept: You've downloaded these already. If a size is wrong, edit the lesson.": "Ya descargaste estas lecciones. Si un tamaño está mal, edita la lección.",
  "site/src/views/paste_preview.Say.changed: Changed lessons": "Lecciones con cambios",
  "site/src/views/paste_preview.Say.added: New lessons": "Lecciones nuevas",
  "site/src/views/paste_preview.Say.needs: Needs {titles}": "Necesita {titles}",
  "site/src/views/paste_preview.Say.needs_nothing: Needs nothing": "No necesita ninguna otra",
  "site/src/views/paste_preview.Say.known: I know this already": "Ya la sé",
  "site/src/views/paste_preview.Say.size: Size": "Tamaño",
  "site/src/views/paste_preview.Say.time: Time": "Tiempo",
  "site/src/views/paste_preview.Say.link: Link": "Enlace",
  "site/src/views/paste_preview.Say.earlier: Needs": "Necesita",
  "site/src/views/paste_preview.Say.no_link: none": "ninguno",
  "site/src/views/paste_preview.Say.nothing: nothing": "nada",
  "site/src/views/pickers.Say.subject: Subject": "Curso",
  "site/src/views/pickers.Say.needs: Earlier lessons that it needs": "Lecciones que necesita antes",
  "site/src/views/pickers.Say.no_match: No lesson on the board matches.": "Ninguna lección del tablero coincide.",
  "site/src/views/room_screen.Say.deleted: I deleted it": "Ya la borré",
  "site/src/views/room_screen.Say.keep: Keep": "Conservar",
  "site/src/views/room_screen.Say.heading: Safe to delete": "Se puede borrar",
  "site/src/views/room_screen.Say.nothing: Nothing can go yet. A lesson shows here once you've learned it, unless you keep it for reference.": "Aún no se puede borrar nada. Una lección aparece aquí cuando la aprendes, salvo que la conserves para consulta.",
  "site/src/views/room_screen.Say.how: These are learned, and take {size}. Delete a file from your phone, and then mark it here.": "Ya aprendiste esto, y ocupa {size}. Borra el archivo de tu celular y luego márcalo aquí.",
  "site/src/views/room_screen.Say.builds_on: You may want to look back at it for {titles}.": "Quizá quieras repasarla para {titles}.",
  "site/src/views/room_screen.Say.deleted_all: I deleted them all": "Ya las borré todas",
  "site/src/views/room_screen.Say.freed: That frees {size}.": "Eso libera {size}.",
  "site/src/views/room_screen.Say.kept: Kept for reference": "Para consulta",
  "site/src/views/room_screen.Say.release: Stop keeping": "Ya no conservar",
  "site/src/views/room_screen.Say.phone: Room for lessons": "Espacio para lecciones",
  "site/src/views/room_screen.Say.unfinished: Not finished": "Sin terminar",
  "site/src/views/room_screen.Say.free: Free": "Libre",
  "site/src/views/today.Say.start: Start this lesson": "Empezar esta lección",
  "site/src/views/today.Say.finish: I've learned it": "Ya la aprendí",
  "site/src/views/today.Say.get_stuck: I'm stuck on it": "Me trabé con esta",
  "site/src/views/today.Say.heading: Study now": "Estudia ahora",
  "site/src/views/today.Say.nothing: Nothing on your phone is ready to start.": "No hay nada en tu celular listo para empezar.",
  "site/src/views/today.Say.stuck_on: You're stuck on {titles}. Ask for help in town.": "Te trabaste con {titles}. Pide ayuda en el pueblo.",
  "site/src/views/today.Say.otherwise: If you get stuck, turn to": "Si te trabas, pasa a",
  "site/src/views/today.Say.no_other: No other subject on your phone is ready to start.": "No hay otro curso en tu celular listo para empezar.",
  "site/src/words.Say.learned: Learned": "Aprendidas",
  "site/src/words.Say.wanted: Wanted": "Quiero",
  "site/src/words.Say.on_phone: On my phone": "En mi celular",
  "site/src/words.Say.studying: Studying": "Estudiando",
  "site/src/words.Say.left: {time} left": "{time} por hacer",
  "site/src/words.Say.quoted: “{title}”": "“{title}”",
  "text: This page changed before you could answer “{text}”": "La página cambió antes de que respondieras “{text}”",
  "text: Your changes couldn't be saved on this device.": "No se pudieron guardar tus cambios en este dispositivo.",
  "text: Enter the year in full.": "Escribe el año completo.",
  "text: That wasn't saved, because this has changed since you opened it. Please check it and try again.": "No se guardó, porque esto cambió desde que lo abriste. Revísalo e inténtalo de nuevo.",
  "text: A change wasn't kept, because its item has been closed, replaced or removed.": "No se guardó un cambio, porque su elemento se cerró, se reemplazó o se quitó.",
  "text: Dismiss": "Cerrar",
  "text: Some of what you typed was missed while the form was busy. Please check the form before you send it.": "Parte de lo que escribiste se perdió mientras el formulario estaba ocupado. Revísalo antes de enviarlo.",
  "text: The form was busy, so it didn't take what you typed: “{text}”": "El formulario estaba ocupado y no recibió lo que escribiste: “{text}”",
  "text: The form was busy, so your last press didn't count.": "El formulario estaba ocupado, así que tu último toque no contó.",
  "text: This is required.": "Esto es obligatorio.",
  "text: Choose one of the options.": "Elige una de las opciones.",
  "text: This page has changed, and your text may not have been saved. You had typed: “{text}”": "La página cambió y quizá tu texto no se guardó. Habías escrito: “{text}”",
  "text: This isn't valid.": "Esto no es válido.",
  "text: That could be two numbers. Write {whole} or {decimal}.": "Eso podría ser dos números distintos. Escribe {whole} o {decimal}.",
  "text: You typed {typed}, which this field would take for {value}.": "Escribiste {typed}, y este campo lo tomaría como {value}.",
  "text: Something went wrong.": "Algo salió mal.",
  "text: This page did not load fully.": "La página no cargó por completo.",
  "text: Reload": "Recargar",
  "text: (what you haven't saved will be lost)": "(se perderá lo que no hayas guardado)",
  "text: No matches": "Sin coincidencias",
  "text: Editing": "Editando",
  "text: Remove": "Quitar",
  "text: Suggestions": "Sugerencias",
  "text: Removed": "Se quitó",
  "text: Added": "Se agregó",
  "text: Cancel": "Cancelar",
  "text: OK": "Aceptar",
  "text: Notifications": "Avisos",
  "text: This browser is too old for this page, so parts of it may not work.": "Este navegador es muy antiguo para esta página, así que algunas partes podrían fallar."
}
