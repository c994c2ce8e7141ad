import ../rules/ink { Run }

pub view Paper(runs: [Run]) {
  <div class="paper">
    for i, run in runs key i {
      match run.ink {
        :dry => <span class="kept"><Words run={run}/></span>
        :fresh => <ins class="kept"><Words run={run}/></ins>
        :erased => <del>{run.text}</del>
        :caret => <span id="caret"></span>
      }
    }
  </div>
}

view Words(run: Run) {
  if run.is_admission { <mark>{run.text}</mark> } else { {run.text} }
}
