// Days at an office, which ../office.tests plays and checks against the rules.
import server/scenarios
import ../main { with_share }
import ../office { Program, Step, Steps, Title }

with scenarios

fn play(steps: [Step], is_hasty: Bool = false) {
  with_share([], () => office.play(steps, is_hasty))
}

test "whatever an office does, people are told in order, and never during a session" (
  title: Title,
  program: Program,
  steps: Steps,
) {
  set_time_limit(120s)
  play([:turn_to(title), :open(program), :request(:cy)] + steps)
}

test "the rules hold on a day that begins with someone's turn" (title: Title, steps: Steps) {
  set_time_limit(120s)
  play([:turn_to(title), :request(:cy), :request(:ann), :idle(6)] + steps)
}

type Slips = List<Program> where it.size <= 2

test "the rules hold on a day on which colleagues keep slipping in" (
  title: Title,
  gap: office.Seconds,
  slips: Slips,
  last: Program,
  steps: Steps,
) {
  set_time_limit(120s)
  var day: List<Step> = [
    :turn_to(title),
    :request(:cy),
    :request(:ann),
    :sign_as(:dee, gap),
    :idle(6),
  ]
  for program in slips { day.extend([:open(program), :close, :idle(6)]) }
  play(day + [:open(last)] + steps)
}

test "the rules hold on a day on which a document changes hands" (
  title: Title,
  program: Program,
  next: office.Signer,
  steps: Steps,
) {
  set_time_limit(120s)
  first: List<Step> = [:turn_to(title), :sign_as(:dee, 0), :open(program), :close]
  play(first + [:sign_as(next, 0)] + steps + [:close, :request(:ann), :request(:bob)])
}

test "the rules hold on a day that begins with a crash" (title: Title, steps: Steps) {
  set_time_limit(120s)
  play(
    [:turn_to(title), :open(:local_microsoft), :request(:cy), :idle(6), :idle(3), :crash] + steps
  )
}

test "the rules hold on a server with a recycle bin" (
  bin: office.Bin,
  title: Title,
  program: Program,
  steps: Steps,
) {
  set_time_limit(120s)
  play([:use_bin(bin), :turn_to(title), :open(program), :request(:cy), :idle(2)] + steps)
}

test "a turn's end is posted before the next turn" {
  play([
    :open(:microsoft),
    :idle(2),
    :request(:cy),
    :restart,
    :save(6),
    :request(:bob),
    :save(5),
    :rename,
    :rename,
    :save(6),
    :rename,
  ])
}

test "renames of a document and its folder don't hide a crash" {
  crash: List<Step> = [:open(:local_microsoft), :request(:cy), :idle(6), :idle(3), :crash]
  renames: List<Step> = [:rename, :rename_folder]
  play(crash + renames + List.filled(3, Step.rename_unreported) + renames)
}

test "hasty renames lose no session and no place" {
  days: List<List<Step>> = [
    [:open(:microsoft), :request(:cy), :rename, :request(:ann), :rename_folder],
    [:request(:cy), :request(:ann), :idle(6), :rename, :rename_folder, :request(:cy)],
    [
      :request(:cy),
      :request(:ann),
      :idle(6),
      :rename,
      :request(:cy),
      :rename_folder,
      :open(:microsoft),
      :save(1),
    ],
    [:request(:cy), :request(:ann), :idle(6), :rename, :open(:libre)],
    [:open(:microsoft), :rename, :request(:ann), :save(4)],
    [
      :open(:microsoft),
      :idle(2),
      :reuse_name_soon(1),
      :request(:bob),
      :turn_to_newest,
      :reuse_name_later,
    ],
    [:open(:microsoft), :request(:cy), :reuse_name_soon(0), :rename_folder, :rename_folder],
    [:open(:libre), :request(:cy), :reuse_name_soon(0), :rename_folder, :request(:bob)],
    [
      :request(:cy),
      :request(:ann),
      :idle(6),
      :rename_folder,
      :rename_folder,
      :request_new_document(:cy, 6),
      :request_new_document(:bob, 6),
      :rename_folder,
      :reuse_name_later,
    ],
    [
      :open(:libre),
      :request(:cy),
      :reuse_name_soon(0),
      :turn_to_newest,
      :rename,
      :open(:microsoft),
      :request_during_save(:bob),
      :close,
    ],
    [
      :open(:libre),
      :request(:cy),
      :close,
      :reuse_name_soon(0),
      :turn_to_newest,
      :open(:microsoft),
      :rename_folder,
      :save(0),
      :request_during_save(:bob),
    ],
    [
      :open(:local_microsoft),
      :request(:cy),
      :idle(6),
      :idle(3),
      :crash,
      :open(:no_companion),
      :reuse_name_soon(0),
      :turn_to_newest,
      :reuse_name_soon(0),
      :rename_folder,
    ],
  ]
  play(days[each(0..days.size)], is_hasty: true)
}

test "saves, renames and restarts don't lose who last closed a document" {
  days: List<List<Step>> = [
    [:save(0), :save(1)],
    [:rename_folder, :save(1)],
    [:rename_folder, :restart, :rename_folder],
    [:save(4), :save(4), :save(4)],
    [:close, :rename, :open(:microsoft), :rename_folder],
    [
      :close,
      :sign_as(:anna, 0),
      :rename_folder,
      :open(:microsoft),
      :request_during_save(:ann),
      :save(1),
    ],
  ]
  first: List<Step> = [:sign_as(:dee, 0), :open(:microsoft)]
  play(first + days[each(0..days.size)] + [:close, :request(:ann)])
}
