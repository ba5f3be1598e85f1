// What the made-up visitors come looking for. The analysis never sees this table, so the tests can
// use it to check what the analysis finds.
import ./wherry { WherryDoc }

// A visitor starts at one of the phrases, and goes on along the list. Any of `docs` will do.
pub table Need | share: F64 | docs: List<WherryDoc> | phrases: List<Text> {
  // These are easy to find.
  install      | 12.0       | [:install]            | ["install"]
  sign_in      | 9.0        | [:signing_in]         | ["login"]
  variables    | 12.0       | [:variables]          | ["environment variables"]
  logs         | 9.0        | [:logs]               | ["logs"]
  domain       | 9.0        | [:domains]            | ["custom domain"]
  ci           | 7.0        | [:ci]                 | ["github actions"]

  // These have a page that uses other words.
  roll_back    | 12.0       | [:rollback]           | ["undo deploy", "revert deploy", "rollback deploy"]
  schedule     | 9.0        | [:schedules]          | ["cron", "schedule"]
  https        | 8.0        | [:certificates]       | ["ssl", "https", "certificate"]
  secrets      | 4.0        | [:secrets]            | ["api key", "secrets"]
  extend       | 7.0        | [:hooks, :plugins]    | ["hooks", "plugins"]

  // These have a page that others outrank.
  purge        | 8.0        | [:fresh_builds]       | ["cache", "clear cache", "purge cache"]
  timeout      | 8.0        | [:limits]             | ["timeout", "limits"]
  permission   | 4.0        | [:roles]              | ["permission", "team roles"]

  // These have a page only in some versions.
  docker       | 5.0        | [:docker]             | ["docker", "container"]
  monorepo     | 3.0        | [:workspaces]         | ["monorepo", "workspaces"]

  // These have no page.
  terraform    | 7.0        | []                    | ["terraform", "pulumi", "cloudformation"]
  proxy        | 4.0        | []                    | ["proxy", "corporate firewall"]
  windows      | 3.0        | []                    | ["windows", "wsl"]
  backup       | 1.5        | []                    | ["backup", "restore database"]
}
