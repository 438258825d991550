// Switches between jobs at random, and compares the Job menu with a plain model.
import json
import random { Rng }
import test_tabs { BrowserTab, css, wait }
import ./rules/job { Job }
import ./visits { choose, offered, open_with, set_due, stored_job }

with test_tabs

// The model knows each job by a number, whatever it's called and whatever it holds.
data Version { number: Int, job: Job }

type Model { versions: List<Version>, at: Int = 0, others: List<Version> = [], made: Int = 0 }

fn Model.open(self) -> Version { @versions[@at] }

fn Model.go_to(edit self, at: Int) {
  (left, opened) = (@open(), @versions[at])
  @at = at
  if left.number == opened.number { return }
  @others.retain(it => it.number != opened.number)
  if left.job != Job {} { @others.insert(0, left) }
  @others.truncate(10)
}

fn Model.step_to(edit self, next: Version) {
  @versions.truncate(@at + 1)
  @versions.push(next)
  @go_to(@at + 1)
}

fn Model.start(edit self, job: Job) {
  @made += 1
  @step_to(Version { number: @made, job })
}

type Step = edit_job | reopen | start_blank | open_file | undo | redo | reload

fn Model.take_step(edit self, tab: BrowserTab, step: Step, edit rng: Rng) {
  match step {
    :edit_job => {
      var next = @open()
      next.job.deliveries[0].due = "Day {rng.below(1_000_000)}"
      set_due(tab, 1, next.job.deliveries[0].due)
      @step_to(next)
    }
    :reopen => if not @others.is_empty() {
      at = rng.below(@others.size)
      tab.click("Job")
      tab.press("end")
      for _ in at..@others.size { tab.press("up") }
      tab.press("enter")
      @step_to(copy @others[at])
    }
    :start_blank => {
      choose(tab, "Start a blank job")
      if @open().job != Job {} { @start(Job {}) }
    }
    // The file may be just like a job that's open or offered.
    :open_file => {
      job = if rng.chance(0.3) and @open().job != Job {} {
        @open().job
      } else {
        Job { name: "File {rng.below(3)}" }
      }

      tab.add_file("job.json", "application/json", json.encode(job).bytes)
      choose(tab, "Open a file…")
      tab.type(css("input[type=file]"), "job.json")
      @start(job)
    }
    :undo => if @at > 0 {
      tab.click("Undo")
      @go_to(@at - 1)
    }
    :redo => if @at < @versions.size - 1 {
      tab.click("Redo")
      @go_to(@at + 1)
    }
    :reload => {
      tab.reload()
      (@versions, @at) = ([@open()], 0)
    }
  }
}

test "every job that's been left is offered once, as it was left, with the latest first" {
  set_time_limit(10m)
  var rng = random.new(each(1..=4))
  var model = Model { versions: [Version { number: 0, job: Job {} }] }
  tab = open_with(Job {})
  steps: List<Step> = Step.all + [:edit_job, :reopen, :open_file, :undo]
  for _ in 0..80 {
    model.take_step(tab, steps[rng.below(steps.size)], edit rng)
    wait(6s)
    expect stored_job(tab) == model.open().job
    expect offered(tab) == model.others.map(it => "{it.job.name}, with 0 panes")
    expect json.try_decode<List<Job>>(tab.stored(:local, "replaced jobs") else "[]")
      == model.others.map(it => it.job)
  }
}
