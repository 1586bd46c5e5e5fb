import ../../src/checking { Stage }

// Says whose turn it is with a draft, once it has been handed over.
pub view StageNotice(stage: Stage) {
  match stage {
    :drafting => {}
    :awaiting_check(drafter) => <p class="alert primary">
      "{drafter} has asked for this list to be checked."
    </p>
    :sent_back(checker, reason) => <p class="alert warning">
      "{checker} sent this list back: {reason}"
    </p>
  }
}
