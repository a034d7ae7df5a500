// The fields that the forms about a book share.
import editing { Draft }
import ../../share/book_details { Amount, BookDetails, Cloth, Finding, Stage, TimeUnit }
import ./form_parts { Field, NameField }

pub view DetailsFields(edit details: Draft<BookDetails>) {
  <NameField
    label="Title"
    part="title"
    value={edit @details.title}
    required
    autofocus
    autocomplete="off"
  />
  <PlanFields stage={edit @details.stage} amount={edit @details.amount} unit={edit @details.unit}/>
  <fieldset class="cloths">
    <legend>"Cloth"</legend>
    for cloth in Cloth.all {
      <input
        type="radio"
        class="cloth-{cloth.name}"
        aria-label={cloth.name}
        title={cloth.name}
        value={cloth}
        checked={edit @details.cloth}
      />
    }
  </fieldset>
}

pub view PlanFields(
  edit stage: Draft<Stage>,
  edit amount: Draft<Amount>,
  edit unit: Draft<TimeUnit>,
) {
  <label>
    "Stage"
    <select value={edit @stage}>
      for choice in Stage.all { <option value={choice}>{choice.label}</option> }
    </select>
  </label>
  <div class="pair">
    <Field label="Pressing time" type="number" value={edit @amount} required/>
    <label>
      "Unit"
      <select value={edit @unit}>
        for choice in TimeUnit.all { <option value={choice}>{choice.name}</option> }
      </select>
    </label>
  </div>
}

pub view WetField() {
  <label>
    <input type="checkbox" name="is_wet"/>
    "Too wet to disturb"
    <small>
      "Until the mark is lifted, only its owner or the workshop head can open the press."
    </small>
  </label>
}

pub view FindingField() {
  <fieldset name="finding" class="choices short">
    <legend>"How are its boards?"</legend>
    for finding in Finding.all {
      <label><input type="radio" name="finding" value={finding} required/>{finding.label}</label>
    }
  </fieldset>
}
