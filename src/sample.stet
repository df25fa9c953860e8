// A made-up list of experts and sources, for trying the app.
import calls
import server/backend { Staff, Tx }
import ../share/picks { Picks }
import ./contacts { ContactDetails }
import ./experts { ExpertDetails }
import ./records { Source, SourceKind }
import ./state { Sources, State }

table SampleSource | title: Str                       | kind: SourceKind {
  bells            | "Later Bells study (2019)"       | :study
  cohort           | "Northfield Teen Sleep Cohort"   | :study
  academy          | "Academy of Youth Medicine"      | :organization
  council          | "Council for School Hours"       | :organization
  review           | "School Start Times: A Review"   | :study
  wristbands       | "Arctic Wristband Trial"         | :study
  polar_lab        | "Polar Chronobiology Lab"        | :organization
  diaries          | "National Time Diary Survey"     | :study
  statistics       | "Office of Household Statistics" | :organization
  hive_losses      | "Winter Hive Loss Report"        | :study
  beekeepers       | "Union of Valley Beekeepers"     | :organization
  growers          | "Orchard Growers' Alliance"      | :organization
  meadows          | "Forty Meadows field count"      | :study
}

// The council and the review cite each other, as do the trial and its lab.
table links_of(source: SampleSource) -> List<SampleSource> {
  :bells       => [:cohort]
  :academy     => [:council]
  :council     => [:review]
  :review      => [:council, :cohort]
  :wristbands  => [:polar_lab]
  :polar_lab   => [:wristbands]
  :diaries     => [:statistics]
  :hive_losses => [:beekeepers]
  :growers     => [:hive_losses, :statistics]
  else         => []
}

table SampleExpert | full_name: Str   | position: Str {
  adler            | "Miriam Adler"   | "Professor of psychology, Ashgrove University"
  reyes            | "Tomás Reyes"    | "Pediatrician, St. Brendan's Hospital"
  nair             | "Priya Nair"     | "Policy director, Classrooms First"
  solheim          | "Ingrid Solheim" | "Chronobiologist, North Cape Institute"
  boateng          | "Kwame Boateng"  | "Economist, Harbor College"
  lowe             | "Hannah Lowe"    | "Author of The Tired Generation"
  shaw             | "Victor Shaw"    | "Neurologist, on sabbatical"
  tanaka           | "Emi Tanaka"     | "Entomologist, Lakeside Museum"
  dubois           | "Luc Dubois"     | "Agronomist, Valley Extension Service"
  haddad           | "Salma Haddad"   | "Field ecologist, Wild Margins Trust"
}

table knowledge_of(expert: SampleExpert) -> (List<Text>, List<SampleSource>) {
  :adler   => (["Sleep", "Education"], [:bells])
  :reyes   => (["Sleep"], [:academy])
  :nair    => (["Education", "Sleep"], [:bells, :council, :diaries])
  :solheim => (["Sleep"], [:wristbands])
  :boateng => (["Sleep", "Farming"], [:diaries])
  :lowe    => (["Sleep"], [])
  :shaw    => (["Sleep"], [:polar_lab])
  :tanaka  => (["Pollinators"], [:hive_losses])
  :dubois  => (["Pollinators", "Farming"], [:growers])
  :haddad  => (["Pollinators"], [:meadows])
}

export mutation load(_editor: Staff, edit db: State, edit tx: Tx) {
  if db.experts.size() > 0 or db.sources.size() > 0 {
    fail calls.invalid("The sample can only be loaded while there are no experts and no sources.")
  }

  source_ids = SampleSource.all.map(_ => tx.new_id())
  add_sources(edit db.sources, source_ids)
  for expert in SampleExpert.all {
    // A later expert can't break the rule about names and positions for an earlier one.
    invariant every id: Text {
      every other_id: Text {
        if db.experts.row(id) is some(one) and db.experts.row(other_id) is some(other) {
          id == other_id or not other.is_named(one.name)
        }
      }
    }

    experts.save(edit db, tx.new_id(), details_of(expert, source_ids))
  }
}

fn add_sources(edit sources: Sources, ids: [Text]) {
  require ids.size == SampleSource.all.size
  claim every id in ids {
    sources.row(id) is some(row) and row.relies_on.all(it => ids.has(it))
  }

  claim every id: Text { ids.has(id) or sources.row(id) == (old sources).row(id) }

  for i, source in SampleSource.all {
    sources.insert(ids[i], Source {
      name: source.title,
      kind: source.kind,
      note: "This source is made up.",
      relies_on: links_of(source).map(other => ids[Int(other)]),
    })
  }
}

fn details_of(expert: SampleExpert, source_ids: [Text]) -> ExpertDetails {
  (subjects, sources) = knowledge_of(expert)
  ExpertDetails {
    name: expert.full_name,
    position: expert.position,
    subjects: Picks { added: subjects },
    relies_on: Picks { added: sources.map(source => source_ids[Int(source)]) },
    is_willing: expert is not :shaw,
    contact: ContactDetails {
      email: "{expert.name}@experts.example",
      phone: "+1 202 555 01{Int(expert).zero_pad(2)}",
      advice: "Email first, and mention the research desk.",
    },
  }
}
