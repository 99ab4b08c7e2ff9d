// Reads the page's panels, and the job that it has saved.
import test_tabs { BrowserTab, css }
import ../rules/job { Job }
import ../saved_job { read_job }

pub fn shown_site(tab: BrowserTab) -> Text { tab.texts(css(".site p"))[0] }

pub fn is_on(tab: BrowserTab, button: Str) -> Bool {
  tab.attribute(button, "aria-pressed") == "true"
}

// Hiding a tab saves its job.
pub fn job_in(tab: BrowserTab) -> Job {
  tab.hide()
  tab.show()
  read_job(tab.stored(:local, "job") else "")?.progress.job else panic("the site is the player's")
}
