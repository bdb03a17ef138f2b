// The commands and their options. The comments on `Options`, its fields and the commands are what
// `--help` prints.
import cli
import ./marketplace { CallsPerSecond }
import ./schedule { BatchSize }

// Switches a shop's prices and promotions for a festival, and never sells below a floor.
pub data Options {
  state: FullPath,           // keep the saved prices in the folder with this full path
  rate: CallsPerSecond = 5,  // make at most this many calls a second
  batch: BatchSize = 50,     // change at most this many items in a call
  command: Command,
}

// A relative path would name another folder, with no saved prices, in each working folder.
pub type FullPath = cli.File
  where it.text().starts_with("/"), "must be a full path, beginning with /"

pub type Command =
  // show the calls that would start the festival
  | plan_start(items: cli.File, coupons: cli.File, Starting)
  // save the normal prices, and switch to the festival's
  | start(items: cli.File, coupons: cli.File, Starting)
  | status            // show what's live
  | plan_end(Ending)  // show the calls that would restore the normal prices
  | end(Ending)       // restore the normal prices, or with --only just those of some items

pub data Starting is cli.Cli {
  skip_missing: Bool,  // hold no coupon back for the saved items that are no longer in the shop
}

pub data Ending {
  floors: cli.File?,   // an items sheet, with floors for items that were listed during the festival
  skip_missing: Bool,  // finish without the saved items that are no longer in the shop
  only: List<Text>,    // restore just this item, and leave the coupons and the festival on
}
  where only.is_empty() or floors is none, "--only can't be used with --floors",
    only.is_empty() or not skip_missing, "--only can't be used with --skip-missing"

pub Ending is cli.Cli { only as "--only SKU" }
pub Options is cli.Cli { state as "--state FOLDER", command as "COMMAND" }
