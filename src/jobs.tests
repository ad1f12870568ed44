// Plans the random jobs that the tests of the checklist and of the chart read back.
import ./helpers { plan_for }
import ./model { Rig }
import ./plan { Plan }
import ./rigs

// The same jobs come in two versions, by whether their screws are marked "loosens in place".
pub type Marking = no_screws_loosen | most_screws_loosen

pub fn random_jobs(marking: Marking) -> List<(Rig, Plan)> {
  match marking {
    :no_screws_loosen => unmarked_jobs()
    :most_screws_loosen => jobs_with_grub_screws()
  }
}

fn unmarked_jobs() -> List<(Rig, Plan)> {
  var jobs = rigs.assorted(800).filter_map(rig => job_for(rig))
  expect jobs.size >= 500

  // Few jobs open an assembly that the target isn't in, so those have to be searched for.
  for seed in 800..8000 {
    (rig, plan) = job_for(rigs.small(seed)) else continue
    opened = rig.opened_by(plan.order.map(item => Int(item)))
    if opened.any(assembly => not rig.opened_by([]).has(assembly)) { jobs.push((rig, plan)) }
  }

  several = List.filled_by(600, seed => {
    rigs.with_more_named(if seed % 3 == 0 { rigs.large(seed) } else { rigs.small(seed) }, seed, 8)
  })

  jobs + several.filter_map(rig => job_for(rig))
}

fn jobs_with_grub_screws() -> List<(Rig, Plan)> {
  jobs = unmarked_jobs()
  List.filled_by(jobs.size, seed => {
    job_for(rigs.with_grub_screws(jobs[seed].0, seed)) else panic("it could be done unmarked")
  })
}

fn job_for(rig: Rig) -> (Rig, Plan)? { (rig, try plan_for(rig)) }
