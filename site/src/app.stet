import widgets/dialog
import widgets/toasts
import widgets/tooltips
import ./home { Home }
import ./library
import ./workspace { Workspace }

// Nothing can bring a deleted study back.
claim before library.delete(_) { dialog.confirm returned true }

view Page() {
  if library.open_study is some(study) {
    <Workspace key={library.open_id} study={study}/>
  } else if not library.is_loading {
    <Home/>
  }
  <dialog.ConfirmDialog/>
  <toasts.ToastList/>
  <tooltips.Tooltips/>
}
