import browser
import widgets/tabs
import widgets/toasts
import widgets/tooltips
import ./batch { Batch }
import ./board { Board }
import ./brief { Brief, ChallengePicker, ChallengeTabs }
import ./controls { Controls }
import ./editor { Editor }
import ./filling { Filling }
import ./guide { Guide }
import ./keys
import ./logbook { Logbook }
import ./making { ChallengeDialog, NewChallengeButton }
import ./progress
import ./results { Results }
import ./sharing { ShareButton }
import ./sound { SoundButton }
import ./wording
import ./workbench

// A medal is only given for a batch that passed that very challenge.
claim before progress.mark_passed(challenge) {
  any Batch.has_passed(batch) returned _ {
    batch.challenge == challenge and challenge.accepts(batch.design, batch.tally)
  }
}

// Trials that were cut short are never logged.
claim before logbook.record(batch) { batch.tally.times.size == 500 }

// This grows with the list of challenges, and the machine takes the height that's left.
var masthead_height = 0.0

fn measure_masthead(element: HTMLElement) {
  ResizeObserver(_ => @masthead_height = element.get_bounding_client_rect().height).observe(element)
}

view Page() {
  <main style.--masthead-height="{@masthead_height}px" on.keydown={keys.press(event)}>
    <header class="masthead" on.mount={measure_masthead(element)}>
      <hgroup>
        <h1>"An Hourglass of Dice"</h1>
        <p>"Make a hundred dice ring a bell after about thirty shakes."</p>
      </hgroup>
      <ChallengeTabs/>
      <div class="extras"><NewChallengeButton class="wide-only"/><ShareButton/><SoundButton/></div>
    </header>
    <div class="phone-bar narrow-only"><ChallengePicker/><NewChallengeButton/></div>
    <tabs.Panel id="challenges" class="bench">
      <Brief class="brief"/>
      <Editor class="editor"/>
      <div class="machine"><Board/><Controls/></div>
      <div class="results">
        if wording.warning(workbench.dead_ends) is some(warning) {
          <p class="alert danger" role="alert">{warning}</p>
        }
        <Results/>
        <Filling/>
      </div>
    </tabs.Panel>
    <Logbook class="below"/>
    <Guide class="below"/>
    <ChallengeDialog/>
    <toasts.ToastList/>
    <tooltips.Tooltips/>
  </main>
}
