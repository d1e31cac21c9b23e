import json

// Every kind of file that a session can have, as the sixth saved layout has them.
const sessions = """
  \{"memory":\{
    "sessions":[\{
      "companion":"d/~$a.csv","program":"Excel","stamp":\{"inode":1,"size":2,"modified":"3"},
      "documents":["d/a.csv"],"set_aside":["d/b.csv"],"folder_inode":4,"is_leftover":false,
      "keeps_files_open":false,"searches":[\{"folder":"d","extension":"csv","since":"5"}],
      "lost_stamps":[\{"inode":6,"size":7,"modified":"8"}],"was_leftover":true}],
    "absences":[\{
      "companion":"e/~$a.ods","stamp":\{"inode":9,"size":10,"modified":"11"},"folder_inode":12,
      "documents":[\{"path":"e/b.ods"}],"set_aside":[\{"path":"e/c.ods"}],
      "searches":[\{"folder":"e","extension":"ods","since":"13"}],"was_leftover":false,
      "left_at":"14","is_all_away":true}]}}
  """

test "an earlier desk's sessions have all their files, and keep them when it's saved again" {
  state = json.decode_saved<State>(sessions)
  (live, absent) = (state.memory.sessions[0].files.value, state.memory.absences[0].files.value)
  expect live.documents == ["d/a.csv"] and live.set_aside == ["d/b.csv"]
  expect live.searches[0].folder == "d" and live.lost_stamps[0].inode == 6
  expect absent.documents[0].path == "e/b.ods" and absent.set_aside[0].path == "e/c.ods"
  expect absent.searches[0].folder == "e"
  expect json.decode_saved<State>(json.encode(state)) == state
}
