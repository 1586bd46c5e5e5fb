// Where a job stands, in the shop and in the drawing office.
import ../../src/checking { Stage }
import ../../src/jobs { JobSummary }

pub view ShopStatus(job: JobSummary) {
  if job.revision is none {
    <span class="status">"Not issued"</span>
  } else if job.spare > 0 {
    <span class="status warning">"{job.spare} to rework or scrap"</span>
  } else if job.ready < job.needed {
    <span class="status primary">"{job.needed - job.ready} to make"</span>
  } else {
    <span class="status success">"Complete"</span>
  }
}

pub view DraftBadge(stage: Stage?) {
  match stage {
    none => {}
    some(:drafting) => <span class="badge">"Draft has changes"</span>
    some(:awaiting_check(_)) => <span class="badge primary">"Waiting for a check"</span>
    some(:sent_back(_, _)) => <span class="badge warning">"Sent back"</span>
  }
}
