#!/bin/sh
# Ships what's committed, as its owner and its users would. Run it from the package's folder.
#
# Users don't get demo/ or proofs/found/, and give the package types of their own. So a claim that
# `stet prove` proves here can still stop their release.
set -eu
scratch=$(mktemp -d)
trap 'rm -rf "$scratch"' EXIT

# A proof that this machine has kept could stand in for one that a user's would never find.
export STET_CACHE="$scratch/cache"
git clone --quiet . "$scratch/searchbox"
cd "$scratch"

cat >count.stet <<'END'
import acme/searchbox { Parser }

fn main() { Console.print("{Parser<Int>.new().parse("a b").terms.size}") }
END

cat >sidebar.stet <<'END'
import acme/searchbox { Parser }

type Status = open | closed
type Value = status(Status) | size(Int)

fn read_status(typed: Str) -> Value? { :status(try Status.from_name(typed)) }
fn read_size(typed: Str) -> Value? { :size(try typed.to_int()) }
fn is_less(a: Value, b: Value) -> Bool { a is :size(x) and b is :size(y) and x < y }

fn main() {
  var parser = Parser<Value>.new()
  parser.declare("status", read_status)
  parser.declare_ordered("size", read_size, is_less)

  text = parser.parse("crash -draft status:open").without_term(1) else panic("it has three terms")
  Console.print(text)
  Console.print(parser.with_filter(text, "size", :at_most("5")))
  Console.print("{parser.is_ticked(text, "status", "open")}")

  ticked = parser.tick(text, "status", "closed")
  Console.print(ticked)
  Console.print(parser.untick(ticked, "status", "open"))
}
END

# This makes every call with two other types of value, and relies on one of the package's claims.
cat >shop.stet <<'END'
must only panic explicitly

import acme/searchbox { Parser }

type Value = label(Text) | tags(List<Text>) | price(F64)

fn read_label(typed: Str) -> Value? { :label(typed) }
fn read_tags(typed: Str) -> Value? { :tags([typed]) }
fn read_price(typed: Str) -> Value? { :price(try typed.to_float()) }
fn read_text(typed: Str) -> Text? { typed }
fn is_less(a: Value, b: Value) -> Bool { a is :price(x) and b is :price(y) and x < y }

fn edited<V: Owned + Copy + Equal>(parser: Parser<V>, text: Str) -> Text {
  shorter = parser.parse(text).without_term(1) else ""
  narrower = parser.with_filter(shorter, "label", :equals("a"))
  if parser.is_ticked(narrower, "label", "b") { return narrower }
  parser.untick(parser.tick(narrower, "label", "b"), "label", "a")
}

fn echoed(parser: Parser<Text>, text: Str) -> Text {
  claim result == text

  parser.parse(text).text
}

fn main() {
  var shop = Parser<Value>.new()
  shop.declare("label", read_label)
  shop.declare("tag", read_tags)
  shop.declare_ordered("price", read_price, is_less)
  Console.print(edited(shop, "tag: price:1..2 red"))

  var plain = Parser<Text>.new()
  plain.declare("label", read_text)
  Console.print(edited(plain, echoed(plain, "red green")))
}
END

# Starts a project around one of those programs, and goes into it.
start() {
  cd "$scratch"
  rm -rf app
  stet new app tool empty >/dev/null
  cd app
  sed '2,$d' package.stet >unlimited && mv unlimited package.stet
  cp "$scratch/$1.stet" src/main.stet
}

# Releases the project, and expects its program to print these lines.
expect_release() {
  stet release
  out/main >printed
  printf '%s\n' "$@" | diff - printed
}

start count
stet add "$scratch/searchbox" acme/searchbox
expect_release 2

start sidebar
stet add "$scratch/searchbox" acme/searchbox
expect_release 'crash status:open' 'crash status:open size:<=5' true \
  'crash status:open,closed' 'crash status:closed'

start shop
stet add "$scratch/searchbox" acme/searchbox
expect_release 'tag: AND red label:b' 'red label:b'

# A release only proves the claims that it needs, and this proves them all.
stet prove deps

mkdir "$scratch/published"
cd "$scratch/searchbox"
stet publish "$scratch/published" 1.0.0

start count
echo "source acme $scratch/published" >>package.stet
stet add acme/searchbox 1.0.0
expect_release 2

echo "The package ships."
