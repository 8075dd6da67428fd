import server/scenarios { TestClient, becomes_true, count_files_containing, power_loss, start }
import ./helpers {
  add_crew, between, empty_scene, jpeg, new_film, refusal_in, send_photo, sign_up, submit,
  with_server,
}
import ./main

test "a photo is known by its first bytes" {
  expect media_type_of(jpeg("plan")) == "image/jpeg"
  expect media_type_of(concat([[0x89], "PNG\r\n\u{1a}\nplan"])) == "image/png"
  expect media_type_of("RIFF1234WEBPVP8 ") == "image/webp"
  expect media_type_of(each("", "RIFF1234WAVE", "<svg onload='alert(1)'/>")) is none
}

test "the crew sees the latest photo, and nobody else does" with scenarios {
  with_server(() => {
    (ann, bo, cy) = (sign_up("ann"), sign_up("bo"), sign_up("cy"))
    film = new_film(ann)
    _ = add_crew(ann, film, "bo")
    scene = empty_scene(ann, film)
    expect bo.get("{scene}/photo").status() == 404

    expect send_photo(ann, scene, jpeg("first plan")).status() == 303
    first_link = between(bo.get(scene).body, `class="photo" src="`, `"`)
    expect send_photo(ann, scene, jpeg("second plan")).status() == 303
    expect not bo.get(scene).contains(first_link)

    expect send_photo(ann, scene, "<script>").status() == 415
    expect send_photo(bo, scene, jpeg("mine")).status() == 403
    expect send_photo(cy, scene, jpeg("mine")).status() == 404
    power_loss()
    start([])
    photo = bo.get("{scene}/photo")
    expect photo.bytes() == jpeg("second plan") and photo.header("content-type") == "image/jpeg"
    expect cy.get("{scene}/photo").status() == 404
  })
}

test "a photo's file goes when the photo, its scene or its production does" with scenarios {
  with_server(() => {
    ann = sign_up("ann")
    film = new_film(ann)
    scene = empty_scene(ann, film)
    _ = send_photo(ann, scene, jpeg("secret plan"))
    expect count_files_containing("secret plan") == 1
    _ = submit(ann, "{each("{scene}/photo", scene, film)}/delete")
    expect ann.get("{scene}/photo").status() == 404
    expect becomes_true(1m, () => count_files_containing("secret plan") == 0)
  })
}

test "whatever fails, a scene has its old photo or all of its new one" with scenarios {
  with_server(() => {
    ann = sign_up("ann")
    scene = empty_scene(ann, new_film(ann))
    _ = send_photo(ann, scene, jpeg("old"))
    reply = simulate(() => send_photo(ann, scene, jpeg("new")))
    kept = ann.get("{scene}/photo").bytes()
    expect kept == jpeg("new") or (kept == jpeg("old") and reply.end is not :status(303))
  })
}

fn serve_with_small_quota() -> u8 {
  main.serve(photo_quota: 200) catch _ { return 1 }
  0
}

test "a supervisor whose photos fill their quota is told so, and can make room" with scenarios {
  scenarios.run(serve_with_small_quota, () => {
    (ann, bo) = (sign_up("ann"), sign_up("bo"))
    first = empty_scene(ann, new_film(ann))
    second = empty_scene(ann, new_film(ann))
    third = empty_scene(ann, new_film(ann))
    bos = empty_scene(bo, new_film(bo))
    half = jpeg("x".repeat(97))
    for scene in [first, second] { expect send_photo(ann, scene, half).status() == 303 }
    expect refusal_in(send_photo(ann, third, jpeg("")))
      == "You have no room for that photo. Remove another first."
    expect ann.get("{third}/photo").status() == 404

    // The quota is hers alone, and a photo that's replaced or removed no longer counts.
    expect send_photo(bo, bos, half).status() == 303
    expect send_photo(ann, first, jpeg("y".repeat(97))).status() == 303
    _ = submit(ann, "{second}/photo/delete")
    expect send_photo(ann, third, half).status() == 303
  })
}
