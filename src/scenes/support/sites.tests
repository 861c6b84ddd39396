// For the scenes with --origins, where the values come from two files, and there are three
// releases.
import ../../helpers { link, save }
import ../../main { with_machine }

pub const app_conf = "port = 80\n# the site\ninclude cur/site.conf\nname = \"a # b\"\n"

pub fn with_sites(scene: fn()) {
  with_machine(() => {
    save("app.conf", app_conf)
    save("v1/site.conf", "port = 8081\nmode = ok\n")
    save("v2/site.conf", "mode = fast\n")
    save("v3/site.conf", "mode = crash\n")
    link("cur", "v1")
    scene()
  })
}

pub const v1_plain = "mode = ok\nname = \"a # b\"\nport = 8081\n"

pub const v1_origins = """
  # /here/v1/site.conf:2
  mode = ok
  # /here/app.conf:4
  name = "a # b"
  # /here/v1/site.conf:1
  port = 8081

  """

pub const v2_plain = "mode = fast\nname = \"a # b\"\nport = 80\n"

pub const v2_origins = """
  # /here/v2/site.conf:1
  mode = fast
  # /here/app.conf:4
  name = "a # b"
  # /here/app.conf:1
  port = 80

  """

pub const v1_earlier = """
  # from an earlier run
  mode = ok
  # from an earlier run
  name = "a # b"
  # from an earlier run
  port = 8081

  """

// The text of `v1_origins`, once the line of app.conf that sets the name has moved.
pub fn v1_with_name_at(line: Int) -> Text { v1_origins.replace("app.conf:4", "app.conf:{line}") }
