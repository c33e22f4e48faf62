// Where the notice of a fetch is shown. It's play.announce that puts one up.
import widgets/toasts { ToastList }

pub view Notices() {
  <ToastList/>
}
