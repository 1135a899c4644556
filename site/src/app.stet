import widgets/dialog
import widgets/toasts
import ./guide { Guide }
import ./header { Header }
import ./keys
import ./logbook
import ./outing
import ./phases
import ./progress
import ./round
import ./scene { Scene }
import ./screens
import ./sheet { CardSheet, LogbookSheet, TrialSheet }
import ./trial

// The logbook is only ever erased after she has said yes.
claim before logbook.erase() { dialog.confirm returned true }

// Nor is an outing or a trial cut short without a yes.
claim before outing.Outing.stop_early() { dialog.confirm returned true }
claim before trial.Trial.stop_early() { dialog.confirm returned true }

// Only finishing a climb adds an answer to either.
claim never uses outing.Outing.record except [phases.finish]
claim never uses trial.Trial.record except [phases.finish]

// And only showing a route settles a round's pace.
claim never uses round.Round.paced except [progress.Progress.show]

view Page() {
  // An element can't query its own size, so the window is measured for the world (app.css).
  <div class="window">
    <div class="world" class.evening={screens.direction == :down} on.keydown={keys.press(event)}>
      <Header/>
      <main>
        <Scene/>
        match screens.screen {
          :card(:outing(entry)) => <CardSheet entry={entry}/>
          :card(:trial(entry)) => <TrialSheet entry={entry}/>
          :logbook => <LogbookSheet/>
          else => <Guide/>
        }
      </main>
      <dialog.ConfirmDialog/>
      <toasts.ToastList/>
    </div>
  </div>
}
