// The documentation of Wherry, a deployment tool that doesn't exist.
import ../analysis/docs { Doc, Docs, Listing, Version }

pub table WherryVersion | label: Str {
  v2_8                  | "2.8"
  v3_0                  | "3.0"
  v3_1                  | "3.1"
}

// The site's search breaks its ties in this order, which is how release notes get above guides.
pub table WherryDoc | title: Str              | summary: Str {
  notes_3_1         | "Release notes 3.1"     | "A faster build cache, a longer timeout and clearer permission errors."
  notes_3_0         | "Release notes 3.0"     | "A new cache format, a timeout for each step and a stricter permission model."
  notes_2_8         | "Release notes 2.8"     | "Fixes a cache leak, a timeout on upload and a permission error."
  cache_api         | "Cache API"             | "Read and write entries, with a timeout and a permission for each key."
  remote_cache      | "Remote cache"          | "Share build output between machines."
  errors            | "Error codes"           | "What each code means, from a timeout to a missing permission."
  ci                | "Running in CI"         | "Set up GitHub Actions, with a cache, a timeout and permission to deploy."
  commands          | "Command reference"     | "Every command and flag, including deploy, cache and login."
  install           | "Installing Wherry"     | "Install or upgrade on Linux and macOS."
  quickstart        | "Quickstart"            | "Make your first deploy in five minutes."
  signing_in        | "Signing in"            | "Use login from a terminal, or make an access token."
  rollback          | "Rollback"              | "Return to the last good deploy with one command."
  secrets           | "Secrets"               | "Store encrypted values that only your app can read."
  variables         | "Environment variables" | "Set env values for each app."
  hooks             | "Hooks"                 | "Run your own script in a build. In 3.0, plugins do this."
  plugins           | "Plugins"               | "Extend a build with your own code."
  schedules         | "Scheduled jobs"        | "Run a task on a schedule, every hour or every night."
  domains           | "Custom domains"        | "Point your own domain at an app."
  certificates      | "Certificates"          | "Wherry issues and renews a TLS certificate for each domain."
  logs              | "Reading logs"          | "Follow and filter the output of a running app."
  previews          | "Previews"              | "Give each branch a preview at an address of its own."
  fresh_builds      | "Starting afresh"       | "Purge the cache when a build is stale."
  limits            | "Limits and quotas"     | "Raise the memory, disk and timeout that a build gets."
  roles             | "Team roles"            | "Give a teammate permission to deploy."
  docker            | "Docker images"         | "Deploy a container from a Dockerfile."
  workspaces        | "Workspaces"            | "Deploy several apps from one monorepo."
}

pub table has_doc(version: WherryVersion, doc: WherryDoc) -> Bool {
  :v2_8          | :notes_3_0 or :plugins    => false
  :v2_8 or :v3_0 | :notes_3_1 or :workspaces => false
  :v3_0 or :v3_1 | :hooks or :docker         => false
  _              | _                         => true
}

pub fn WherryVersion.version(self) -> Version { Version(@label) }

pub fn WherryDoc.doc(self) -> Doc { Doc(@name) }

fn WherryDoc.listing(self) -> Listing {
  having = WherryVersion.all.filter(version => has_doc(version, self)).map(it => it.version())
  versions = if having.size == WherryVersion.all.size { [] } else { having }
  Listing { title: @title, text: @summary, versions }
}

pub const wherry_docs = Docs(Map.of(WherryDoc.all, page => (page.doc(), page.listing())))
