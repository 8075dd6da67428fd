import server/scenarios
import ./helpers { sign_up, status_of, submit, two_hander, with_server }

test "the page shows the marks and the axis as they change" with scenarios {
  with_server(() => {
    ann = sign_up("ann")
    scene = two_hander(ann, submit(ann, "/productions", "title=Rope"))
    expect ann.get(scene).contains("The axis runs from Rick to Ilsa.")

    _ = submit(ann, "{scene}/marks", "name=Sam&x=0&y=100")
    _ = submit(ann, "{scene}/marks", "name=sam&x=-1000000&y=1000000")
    _ = submit(ann, "{scene}/axis", "from=Ilsa&to=Sam")
    _ = submit(ann, "{scene}/marks/delete", "name=Rick")
    page = ann.get(scene)
    expect page.contains("<td>sam</td><td>(-1000000, 1000000)</td>")
    expect page.contains("The axis runs from Ilsa to sam.") and not page.contains("Rick")
  })
}

test "a bad mark or axis is refused with a reason, and changes nothing" with scenarios {
  with_server(() => {
    ann = sign_up("ann")
    scene = two_hander(ann, submit(ann, "/productions", "title=Rope"))
    before = ann.get(scene).body
    for form in ["name=Sam&x=1000001&y=0", "name=Sam&x=1.5&y=0", "name=Sam&x=1", "name=&x=1&y=1"] {
      expect status_of(ann, "{scene}/marks", form) == 400
    }

    expect status_of(ann, "{scene}/axis", "from=Rick&to=Sam") == 404
    expect status_of(ann, "{scene}/axis", "from=Rick&to=Rick") == 409
    expect status_of(ann, "{scene}/marks", "name=Rick&x=200&y=0") == 409
    refusal = ann.post("{scene}/marks/delete", "name=Rick", :form)
    expect refusal.status() == 409 and refusal.contains("Redraw the axis first.")
    expect ann.get(scene).body == before
  })
}
