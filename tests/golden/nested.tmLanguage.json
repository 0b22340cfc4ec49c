{
  "information_for_contributors": [
    "Generated from a description of Nested's tokens. The order of the rules matters."
  ],
  "name": "Nested",
  "scopeName": "source.nested",
  "fileTypes": [],
  "patterns": [
    {
      "include": "#main"
    }
  ],
  "repository": {
    "main": {
      "patterns": [
        {
          "match": "(?:\\(|\\))",
          "name": "punctuation.nested"
        },
        {
          "begin": "'",
          "beginCaptures": {
            "0": {
              "name": "string.quoted.nested"
            }
          },
          "end": "(')",
          "endCaptures": {
            "1": {
              "name": "string.quoted.nested"
            }
          },
          "contentName": "string.quoted.nested",
          "patterns": [
            {
              "include": "#string1"
            }
          ]
        },
        {
          "match": "a"
        }
      ]
    },
    "string1": {
      "patterns": [
        {
          "begin": "#",
          "beginCaptures": {
            "0": {
              "name": "punctuation.section.embedded.nested"
            }
          },
          "end": "(\\))",
          "endCaptures": {
            "1": {
              "name": "punctuation.section.embedded.nested"
            }
          },
          "contentName": "meta.embedded.nested",
          "patterns": [
            {
              "include": "#embedded2"
            }
          ]
        }
      ]
    },
    "embedded2": {
      "patterns": [
        {
          "begin": "'",
          "beginCaptures": {
            "0": {
              "name": "string.quoted.nested"
            }
          },
          "end": "(')",
          "endCaptures": {
            "1": {
              "name": "string.quoted.nested"
            }
          },
          "contentName": "string.quoted.nested",
          "patterns": [
            {
              "include": "#string1"
            }
          ]
        },
        {
          "begin": "\\(",
          "beginCaptures": {
            "0": {
              "name": "punctuation.nested"
            }
          },
          "end": "(\\))",
          "endCaptures": {
            "1": {
              "name": "punctuation.nested"
            }
          },
          "contentName": "meta.embedded.nested",
          "patterns": [
            {
              "include": "#bracketed3"
            }
          ]
        },
        {
          "match": "a"
        }
      ]
    },
    "bracketed3": {
      "patterns": [
        {
          "begin": "'",
          "beginCaptures": {
            "0": {
              "name": "string.quoted.nested"
            }
          },
          "end": "(')",
          "endCaptures": {
            "1": {
              "name": "string.quoted.nested"
            }
          },
          "contentName": "string.quoted.nested",
          "patterns": [
            {
              "include": "#string1"
            }
          ]
        },
        {
          "begin": "\\(",
          "beginCaptures": {
            "0": {
              "name": "punctuation.nested"
            }
          },
          "end": "(\\))",
          "endCaptures": {
            "1": {
              "name": "punctuation.nested"
            }
          },
          "contentName": "meta.embedded.nested",
          "patterns": [
            {
              "include": "#bracketed3"
            }
          ]
        },
        {
          "match": "a"
        }
      ]
    }
  }
}
